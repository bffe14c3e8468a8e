// The parts that every form and every row of entries share.
import icons { Icon }
import widgets/dialog
import ./names { looks_blank }

pub type Filled = Text where not looks_blank(it), "This is required."

// A form takes its entry's id as it opens, so sending it twice can't add two entries.
pub fn new_id() -> Int { Random.below(1 << 50) }

// A stray click outside doesn't close it, since that would lose what has been typed.
pub view EntryDialog(title: Str, on.close, children: view()) {
  <dialog.AlertDialog aria-label={title} class="entry" on.close={on.close()}>
    <h2>{title}</h2>
    children()
  </dialog.AlertDialog>
}

// A field's message appears after its label, so the two share a box in the form's grid.
pub view Field(label: Str, children: view()) {
  <div><label>{label} children()</label></div>
}

pub view SaveOrCancel(on.cancel) {
  <footer>
    <button type="button" on.click={on.cancel()}>"Cancel"</button>
    <button class="primary">"Save"</button>
  </footer>
}

pub view EditOrRemove(what: Str, on.change, on.remove) {
  <span class="entry-buttons">
    <button class="ghost icon small" aria-label="Edit {what}" on.click={on.change()}>
      <Icon name={icons.pencil}/>
    </button>
    <button class="ghost icon small" aria-label="Remove {what}" on.click={on.remove()}>
      <Icon name={icons.trash}/>
    </button>
  </span>
}

pub view Locked() {
  reason = "Locked, since it's in a filed claim"

  <span class="locked muted" role="img" aria-label={reason} data-tip={reason} tabindex="0">
    <Icon name={icons.lock}/>
  </span>
}
