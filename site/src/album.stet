// Shows the logbook.
import locale
import ./catcher
import ./logbook { Catch, count_catches, most_catches }

pub view Album() {
  live entries = catcher.contents.entries

  <section class="album" aria-labelledby="album-title" tabindex="-1">
    <div class="heading">
      <h2 id="album-title">"Logbook"</h2>
      <span class="note catch-count">"{count_catches(@entries)} of {most_catches} catches"</span>
    </div>
    if @entries.is_empty() {
      <p class="note">"Turn on Storm watch, wait for a sprite, and press Catch."</p>
    }
    <ul>
      for entry in @entries {
        <li>
          if entry.record is some(record) and catcher.contents.pictures.get(entry.key) is some(picture) {
            <CatchRow record={record} picture={picture}/>
          } else {
            <p class="note damaged">"This catch is damaged, and can't be shown."</p>
          }
        </li>
      }
    </ul>
  </section>
}

view CatchRow(record: Catch, picture: File) {
  <img file={picture} alt=""/>
  <p class="facts">
    <strong>{record.kind.title}</strong>
    <span class="note">"{record.units} units at {record.altitude} km"</span>
    <span class="note">{date_of(record)}</span>
  </p>
}

fn date_of(record: Catch) -> Text { locale.date_time(record.at, time_style: :medium) }
