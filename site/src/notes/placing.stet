// The notes are the words that float beside the booster: its labels and its speech bubble. This
// shares out the room between them, and paint/notes.stet paints them.
import ../body { Pose }
import ../bounds { Bounds }
import ../camera { Camera }
import ../mischief { Kind }
import ./bubble { Bubble }
import ./covers { Covers }
import ./label { Label }

pub data Notes { labels: List<Label>, bubble: Bubble? }

// The covers never move. The bubble has first choice of the room that's left, and then each label
// in turn moves down until it's clear, or waits if it can't.
pub fn Notes.new(
  camera: Camera,
  untried: [Kind],
  remark: Text?,
  rocket: Pose,
  covers: Covers,
) -> Notes {
  wanted = label.wanted(camera, untried, rocket)
  bubble = remark.map(text => Bubble(camera, text, rocket, covers, wanted))
  var taken = covers, labels = List<Label>()
  if bubble is some(said) {
    taken.others += [said.pill.bounds(), Bounds.around(said.tail())]
  }

  for label in wanted {
    var pill = label.pill
    lift = taken.lifts_for(camera, pill.bounds()).filter(it => it <= 0.0).max() else continue
    pill.center.y += lift
    taken.others.push(pill.bounds())
    labels.push(Label { ..label, pill })
  }

  Notes { labels, bubble }
}
