import widgets/dialog
import widgets/toasts
import widgets/tooltips
import ./commands
import ./views/help { Help }
import ./views/layout { Layout }
import ./views/tidy_dialog { TidyDialog }
import ./views/toolbar { Toolbar }

view Page() {
  <div class="app" on.keydown={commands.press(event)}>
    <Toolbar/>
    <Layout/>
    if commands.dialog == some(:tidy) { <TidyDialog on.close={commands.close_dialog()}/> }
    if commands.dialog == some(:help) { <Help on.close={commands.close_dialog()}/> }
    <dialog.ConfirmDialog/>
    <toasts.ToastList/>
    <tooltips.Tooltips/>
  </div>
}
