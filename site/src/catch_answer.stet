// The words under the Catch button.
import ./desk
import ./logbook { Refusal, least_units, most_catches }
import ./species { Species }

// `strokes` is how many there had been when Catch was pressed.
pub type Outcome = caught(Species) | refused(Refusal, strokes: Int)

// What became of the last press of Catch, for as long as that's news.
var outcome: Outcome? = none

// A refusal would pass for one of any sprite that has come since the press.
pub live words: Text = match @outcome {
  some(:caught(species)) => "Caught! The {species.title} is in the logbook, below."
  some(:refused(reason, strokes)) if strokes == desk.watch.strokes => words_for(reason)
  else => ""
}

pub action say(news: Outcome) {
  restart if running

  @outcome = news
  await sleep(6s)
  @outcome = none
}

fn words_for(reason: Refusal) -> Text {
  match reason {
    :no_sprite => "There's no sprite to catch."
    :already_caught => "This sprite is in the logbook already."
    :too_faint => "This sprite is too faint. Storm needs {least_units} units."
    :full => "The logbook is full. Delete one of its {most_catches} first."
    :not_saved => "The browser wouldn't save this catch."
  }
}
