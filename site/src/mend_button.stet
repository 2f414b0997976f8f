// This is kept out of entry_views, so that a grower's first screen doesn't load the dialog.
import icons { Icon }
import messages
import ../../share/versions { Version }
import ../../src/entries { Entry }
import ./amend_dialog { AmendDialog, Mistake }
import ./entry_views { StrikeButton }

table Say            | text: Literal? {
  amend(number: Int) | `Amend line {number}`
}

Say is translated

// The storekeeper strikes out a line, or amends it once it's too old for that.
pub view MendButton(entry: Entry) {
  <StrikeButton entry={entry}/>
  <AmendLineButton entry={entry}/>
}

view AmendLineButton(entry: Entry) {
  var is_asking = false

  if entry.may_amend {
    <button class="ghost icon" aria-label={say(:amend(entry.number))} on.click={@is_asking = true}>
      <Icon name={icons.file_pen_line}/>
    </button>
  }
  if @is_asking {
    <AmendDialog
      key={entry.number}
      title={say(:amend(entry.number))}
      mistake={mistake_in(entry)}
      on.close={@is_asking = false}
    />
  }
}

fn mistake_in(entry: Entry) -> Mistake {
  amended = entry.amended.map(it => Version { grower_id: it.grower_id, weight: it.weight })
  was = versions.of_line(entry.grower_id, entry.change, entry.is_struck_out, amended)
  :entry(:line(entry.number), was)
}
