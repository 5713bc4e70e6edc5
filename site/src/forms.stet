// The pieces that the app's forms are made of.
import time { Date }
import widgets/dialog
import ./layout { Field }

pub view FormDialog(title: Str, about: Str = "", on.close, children: view()) {
  <dialog.Dialog aria-label={title} class="form-dialog" on.close={on.close()}>
    <hgroup>
      <h2>{title}</h2>
      if not about.is_empty() { <p>{about}</p> }
    </hgroup>
    children()
  </dialog.Dialog>
}

pub view FormButtons(submit: Str, on.close) {
  <footer>
    <button type="button" on.click={on.close()}>"Cancel"</button>
    <button class="primary">{submit}</button>
  </footer>
}

pub view MoneyField(label: Str, hint: Str = "", ...input) {
  <div>
    <label>
      {label}
      <span class="input">
        <span aria-hidden="true">"$"</span>
        <input inputmode="decimal" autocomplete="off" required .../>
      </span>
    </label>
    if not hint.is_empty() { <small class="muted">{hint}</small> }
  </div>
}

// The date of an entry, which the server won't let be in the future.
pub view DateField(label: Str, today: Date, initial: Date? = none) {
  <Field label={label} name="date" type="date" value="{initial else today}" required/>
}
