import widgets/dialog
import widgets/toasts
import ./views/masthead { Masthead }
import ./views/records { Records }

view Page() {
  <div class="page">
    <Masthead/>
    <main><Records/></main>
    <dialog.ConfirmDialog/>
    <toasts.ToastList/>
  </div>
}
