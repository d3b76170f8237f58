// A refusal is shown in the form that asked for the edit. This is for when there's no form, or it
// closes.
import widgets/toasts

pub fn toast_refusal(refusal: Text?) {
  toasts.show(refusal else return, kind: :error, duration: 10s)
}
