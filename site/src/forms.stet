// The pieces that the app's forms are made of.
import widgets/dialog

pub view FormDialog(title: Str, about: Str = "", on.close, children: view()) {
  <dialog.Dialog aria-label={title} class="form-dialog" on.close={on.close()}>
    <hgroup>
      <h2>{title}</h2>
      if not about.is_empty() { <p>{about}</p> }
    </hgroup>
    children()
  </dialog.Dialog>
}

pub view FormButtons(submit: Str, on.close) {
  <footer>
    <button type="button" on.click={on.close()}>"Cancel"</button>
    <button class="primary">{submit}</button>
  </footer>
}

pub view MoneyField(label: Str, hint: Str = "", ...input) {
  <div>
    <label>
      {label}
      <span class="input">
        <span aria-hidden="true">"$"</span>
        <input inputmode="decimal" autocomplete="off" required .../>
      </span>
    </label>
    if not hint.is_empty() { <small class="muted">{hint}</small> }
  </div>
}
