// This is kept out of entry_views, so that a grower's first screen doesn't load the dialog.
import icons { Icon }
import messages
import ../../src/amendments { Version }
import ../../src/entries { Entry }
import ./amend_dialog { AmendDialog }
import ./entry_views { StrikeButton }

table Say            | text: Literal? {
  amend(number: Int) | `Amend line {number}`
}

Say is translated

// The storekeeper strikes out a line, or amends it once it's too old for that.
pub view MendButton(entry: Entry) {
  <StrikeButton entry={entry}/>
  <AmendLineButton entry={entry}/>
}

view AmendLineButton(entry: Entry) {
  var is_asking = false

  if entry.may_amend {
    <button class="ghost icon" aria-label={say(:amend(entry.number))} on.click={@is_asking = true}>
      <Icon name={icons.file_pen_line}/>
    </button>
  }
  if @is_asking {
    <AmendDialog
      key={entry.number}
      title={say(:amend(entry.number))}
      mistake={:entry(:line(entry.number), as_it_stands(entry))}
      on.close={@is_asking = false}
    />
  }
}

fn as_it_stands(entry: Entry) -> Version {
  right = entry.amended
    else return Version { grower_id: entry.grower_id, weight: entry.change.abs() }
  Version { grower_id: right.grower_id, weight: right.weight }
}
