// The viewer's leave to clear the moon, which can't be undone.
import widgets/dialog

// Its field is private, so other modules can only get one from `ask`.
pub type Consent { is_agreed: Bool } where is_agreed

pub fn ask() -> Consent? {
  claim if result is not none { dialog.confirm returned true }

  is_agreed = await dialog.confirm(
    "Start again on bare ground?",
    detail: "Every vent and ring will be gone.",
    accept: "Clear it",
    is_destructive: true,
  )

  if is_agreed { Consent { is_agreed } } else { none }
}
