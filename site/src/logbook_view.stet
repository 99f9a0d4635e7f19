// Shows the logbook, and lets a catch be enlarged, downloaded or deleted.
import icons { Icon }
import locale
import extra/zoomable { Zoomable }
import widgets/dialog
import ./deleting
import ./logbook { Catch, Entry, count_catches, most_catches }
import ./saved_catches

// The logbook is at the foot of the panel, which may be out of sight.
pub view LogbookButton() {
  <button class="icon" aria-label="Go to the logbook" data-tip="Logbook" on.click={go_to_logbook()}>
    <Icon name={icons.book_image}/>
  </button>
}

fn go_to_logbook() {
  Window.focus("logbook")
  Window.scroll_to("logbook")
}

pub view Logbook() {
  live entries = saved_catches.entries

  <section id="logbook" class="logbook" aria-labelledby="logbook-title" tabindex="-1">
    <div class="heading">
      <h2 id="logbook-title">"Logbook"</h2>
      <span class="note catch-count">"{count_catches(@entries)} of {most_catches} catches"</span>
    </div>
    if @entries.is_empty() {
      <p class="note">"Turn on Storm watch, wait for a sprite, and press Catch."</p>
    }
    <ul>
      for entry in @entries key entry.key() {
        <li>
          match entry.contents {
            :whole(record, picture) => {
              <CatchRow record={record} picture={picture}/>
              <DeleteButton entry={entry} name={name_of(record)}/>
            }
            :damaged => {
              <p class="note damaged">"This catch is damaged, and can't be shown."</p>
              <DeleteButton entry={entry} name="the damaged catch"/>
            }
          }
        </li>
      }
    </ul>
  </section>
}

view CatchRow(record: Catch, picture: File) {
  var is_enlarged = false

  <button
    class="plain thumbnail"
    aria-label="Enlarge {name_of(record)}"
    on.click={@is_enlarged = true}
  >
    <img file={picture} alt=""/>
  </button>
  <p class="facts">
    <strong>{record.species.title}</strong>
    <span class="note">{figures_of(record)}</span>
    <span class="note">{date_of(record)}</span>
  </p>
  <DownloadButton picture={picture} label="Download {name_of(record)}"/>
  if @is_enlarged {
    <Enlargement record={record} picture={picture} on.close={@is_enlarged = false}/>
  }
}

view Enlargement(record: Catch, picture: File, on.close) {
  <dialog.Dialog class="enlargement" aria-label={record.species.title} on.close={on.close()}>
    <header>
      <p class="caption">
        <strong>{record.species.title}</strong>
        <span class="note">"{figures_of(record)}, {date_of(record)}"</span>
      </p>
      <DownloadButton picture={picture} label="Download"/>
      <button class="icon" aria-label="Close" autofocus on.click={on.close()}>
        <Icon name={icons.x}/>
      </button>
    </header>
    <Zoomable label="The picture">
      <img file={picture} alt="The globe, holding {name_of(record)}"/>
    </Zoomable>
  </dialog.Dialog>
}

view DownloadButton(picture: File, label: Str) {
  <button class="icon" aria-label={label} data-tip="Download" on.click={Files.download(picture)}>
    <Icon name={icons.download}/>
  </button>
}

view DeleteButton(entry: Entry<File>, name: Str) {
  <button
    class="icon"
    aria-label="Delete {name}"
    data-tip="Delete"
    on.click={deleting.ask_to_delete(entry, name)}
  >
    <Icon name={icons.trash_2}/>
  </button>
}

fn name_of(record: Catch) -> Text { "the {record.species.title} of {date_of(record)}" }

fn figures_of(record: Catch) -> Text { "{record.units} units at {record.altitude} km" }

fn date_of(record: Catch) -> Text { locale.date_time(record.at, time_style: :medium) }
