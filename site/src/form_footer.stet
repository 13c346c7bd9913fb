// How the forms for a move and for a find both end: with any warning about the cold, and then the
// buttons. The one that records the change turns red under a warning.

pub view FormFooter(warning: Text?, submit_label: Str, is_disabled: Bool = false, on.cancel) {
  if warning is some(text) { <p class="alert danger" role="alert">{text}</p> }
  <div class="row">
    <button type="button" class="small end" on.click={on.cancel()}>"Cancel"</button>
    <button
      class="small"
      class.primary={warning is none}
      class.danger={warning is not none}
      disabled={is_disabled}
    >
      {submit_label}
    </button>
  </div>
}
