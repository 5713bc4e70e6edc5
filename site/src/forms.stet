// The pieces that the app's forms are made of.
import time { Date }
import widgets/dialog
import ./layout { Field }

// A dialog opens scrolled to whatever has the focus, which is usually its first control. One that
// has text to read before that says `starts_at_title`.
pub view FormDialog(
  title: Str,
  about: Str = "",
  starts_at_title: Bool = false,
  on.close,
  children: view(),
) {
  <dialog.Dialog aria-label={title} class="form-dialog" on.close={on.close()}>
    <hgroup>
      <h2 tabindex={if starts_at_title { "-1" }} autofocus={starts_at_title}>
        {title}
      </h2>
      if not about.is_empty() { <p>{about}</p> }
    </hgroup>
    children()
  </dialog.Dialog>
}

pub view FormButtons(submit: Str, on.close) {
  <footer>
    <button type="button" on.click={on.close()}>"Cancel"</button>
    <button class="primary">{submit}</button>
  </footer>
}

pub view MoneyField(label: Str, hint: Str = "", ...input) {
  <div>
    <label>
      {label}
      <span class="input">
        <span aria-hidden="true">"$"</span>
        <input inputmode="decimal" autocomplete="off" required .../>
      </span>
    </label>
    if not hint.is_empty() { <small class="muted">{hint}</small> }
  </div>
}

// The date of an entry, which the server won't let be in the future.
pub view DateField(label: Str, today: Date, initial: Date? = none) {
  // This isn't live, so that the date stays as it was shown if the form is left open overnight.
  var suggested = initial else today

  <Field label={label} name="date" type="date" value="{@suggested}" required/>
}
