import widgets/dialog
import widgets/toasts
import widgets/tooltips
import ./agreed
import ./commands
import ./rules/copies
import ./saving
import ./views/damage_notice { DamageNotice }
import ./views/help { Help }
import ./views/layout { Layout }
import ./views/tidy_dialog { TidyDialog }
import ./views/toolbar { Toolbar }
import ./views/unsaved_notice { UnsavedNotice }

spec fn found_texts_readable() -> Bool { saving.catch_up returned :nothing_new | :new_texts }

// Nothing is saved unless what's there has just been read, or the clerk has agreed to erase it.
claim before Storage.set {
  found_texts_readable() or damage_notice.agrees_to_erase returned true
}

claim before saving.erase_unreadable() { dialog.confirm returned true }
claim before agreed.erase_unreadable() { dialog.confirm returned true }

// The texts only replace what this tab has shown, or what the clerk has let go.
claim before saving.write(_) {
  found_texts_readable() and copies.Copies.may_save returned true
}

// Either tab's side of a clash goes only after a yes.
claim before saving.save_over(_) { dialog.confirm returned true }
claim before saving.take_saved() { dialog.confirm returned true }

// The agreed version changes only by these three, and one that's there goes only after a yes.
claim never uses Storage.set except [agreed.save, saving.write, saving.erase_unreadable]

claim never uses agreed.save except [agreed.mark, agreed.forget, agreed.erase_unreadable]

claim before agreed.save(_) {
  agreed.is_first returned true or dialog.confirm returned true
}

claim before agreed.save(_) {
  agreed.reread_with_texts returned true or damage_notice.agrees_to_erase returned true
}

view Page() {
  <div
    class="app"
    class.is-unsaved={saving.is_unsaved}
    on.keydown={if not damage_notice.is_needed { commands.press(event) }}
  >
    <div>
      if not damage_notice.is_needed { <Toolbar/> }
      <UnsavedNotice/>
    </div>
    if damage_notice.is_needed {
      <DamageNotice/>
    } else {
      <Layout/>
      if commands.dialog == some(:tidy) { <TidyDialog on.close={commands.close_dialog()}/> }
      if commands.dialog == some(:help) { <Help on.close={commands.close_dialog()}/> }
    }

    <dialog.ConfirmDialog/>
    <toasts.ToastList/>
    <tooltips.Tooltips/>
  </div>
}
