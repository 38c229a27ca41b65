import widgets/dialog
import widgets/toasts
import widgets/tooltips
import ./agreed
import ./commands
import ./views/damage_notice { DamageNotice }
import ./views/help { Help }
import ./views/layout { Layout }
import ./views/tidy_dialog { TidyDialog }
import ./views/toolbar { Toolbar }
import ./workspace

// Nothing is saved unless what's there has just been read, or the clerk has agreed to erase it.
claim before Storage.set {
  workspace.can_read_saved returned true or damage_notice.agrees_to_erase returned true
}

claim before workspace.erase_unreadable() { dialog.confirm returned true }
claim before agreed.erase_unreadable() { dialog.confirm returned true }

view Page() {
  <div class="app" on.keydown={if not damage_notice.is_needed { commands.press(event) }}>
    if damage_notice.is_needed {
      <DamageNotice/>
    } else {
      <Toolbar/>
      <Layout/>
      if commands.dialog == some(:tidy) { <TidyDialog on.close={commands.close_dialog()}/> }
      if commands.dialog == some(:help) { <Help on.close={commands.close_dialog()}/> }
    }

    <dialog.ConfirmDialog/>
    <toasts.ToastList/>
    <tooltips.Tooltips/>
  </div>
}
