# The Booster That Won't Tip

A web page, written in Stet. SPEC.md says what it's to be.
