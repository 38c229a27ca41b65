// Keeps a tab's work in step with the saved work, which other tabs can change too.

pub type Copies<T> {
  pub readonly shown: T,
  // What the browser held at the last look, or none if that couldn't be read.
  pub readonly saved: T?,
  // The one saved value that this tab may replace. It has shown it, or the clerk has let it go.
  base: T,
}

// `blank` stands in for saved work that can't be read.
pub fn Copies.new<T: Copy + Equal>(saved: T?, blank: T) -> Copies<T> {
  claim result.base == result.shown and result.saved == saved and not result.is_unsaved()

  Copies { shown: saved else blank, saved, base: saved else blank }
}

pub fn Copies.may_save<T: Equal>(self) -> Bool { @saved is some(saved) and saved == @base }

// Another tab has saved work that this one can't take in without dropping its own.
pub fn Copies.has_clash<T: Equal>(self) -> Bool { @saved is not none and not @may_save() }

pub fn Copies.is_unsaved<T: Equal>(self) -> Bool {
  claim if @saved is some(saved) and saved != @shown { result }

  @shown != @base or @has_clash()
}

pub fn Copies.show<T>(edit self, take changed: T) {
  // No edit earns the right to replace anything.
  claim identical(@base, old @base) and identical(@saved, old @saved)

  @shown = changed
}

// Takes note of what the browser holds now.
pub fn Copies.hear<T: Copy + Equal + Owned>(edit self, found: T?) {
  claim @saved == found

  // Damaged data is never replaced, and nor is work that this tab hasn't shown.
  claim if @may_save() { found == some(@shown) or found == some(old @base) }
  claim @base == @shown or @base == old @base

  // A tab keeps its unsaved changes, and follows the others if it has none.
  claim if old @shown != old @base { @shown == old @shown }
  claim if not old @is_unsaved() and found is some(theirs) { @shown == theirs and @may_save() }

  @saved = found
  if @shown == @base or found == some(@shown) { @take_saved() }
}

// Drops this tab's changes.
pub fn Copies.take_saved<T: Copy + Equal>(edit self) {
  claim @saved == old @saved
  claim if @saved is some(saved) {
    @shown == saved and @base == saved
  } else {
    @shown == old @shown and @base == old @base
  }

  saved = copy @saved else return
  @shown = saved
  @base = saved
}

// The clerk has agreed to replace this work of another tab's.
pub fn Copies.let_go<T: Copy + Equal + Owned>(edit self, theirs: T) {
  // The yes covers nothing that's been saved since the question.
  claim @may_save() == (@saved == some(theirs) or old @may_save())
  claim @shown == old @shown and (@base == theirs or @base == old @base)

  if @saved == some(theirs) { @base = theirs }
}
