<!doctype html>
<html lang="en">
<head>
  <meta charset="utf-8">
  <meta name="viewport" content="width=device-width, initial-scale=1">
  <title>The Booster That Won’t Tip</title>
  <meta name="description" content="Flick a hovering toy rocket, and watch it fight for balance while its fuel sloshes against every correction.">
  <meta name="theme-color" content="#14122e">
  <link rel="icon" href="/icon.svg" type="image/svg+xml">
  %SCRIPTS%
  %STYLES%
</head>
<body></body>
</html>
