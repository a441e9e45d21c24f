// The list that `toasts.show` adds to, placed so that it covers no control.
import widgets/toasts

pub view Notices() { <toasts.ToastList class="notices"/> }
