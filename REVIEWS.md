# Reviews

Bugs 1, 2 and 4 have been fixed since, and 3, 5 and 6 are open. README.md says what holds today.

## 2027-01-09, at 0816a25

I tried the released page in Chromium. On 538 random towns, Tidy, Give to, the number of changes and the districts' lists all matched a separate model. I also tried odd names and pasted addresses, up to 30,000 addresses in many shapes, a 320-pixel phone, keys in menus, Undo in the editor, two tabs (one frozen, or reached by Back), and full storage. The 30,000 of a district's list took under 0.2 s.

### Bugs

**1. After a failed save, Undo erases what another tab has saved.**

- Input: `big.txt` is any text of 3 MB, such as `[N]`, `Quay, 1 to 4` and 30,000 comment lines of 100 bytes. In tab A, on the example town, open it in Postal and then in Service. The second doesn't fit, and the notice says so. Open tab B, and add `New Street, 1 to 9` to Known addresses, which is saved. Go back to A, and press Undo.
- Right: New Street stays saved. README.md says that Undo lasts only until another tab changes the texts.
- Seen: A never showed New Street, and its Undo stayed enabled. Pressing it removed New Street from the saved data and from B, with no warning in either tab. B's Undo was then disabled, so nothing could bring it back.
- In a page test: open A on `Quay, 1` and `[N]`. Type `[S]` between `set_storage_full(true)` and `set_storage_full(false)`. In B, change the known addresses to `Quay, 1 to 9`. Undo in A leaves `Quay, 1`.
- If A types in place of Undo, B's work is kept. But A still can't save, even once its text is short, and its notice doesn't say that another tab is why.

**2. After a failed save, Undo replaces damaged data without asking.**

- Input: make a save fail, as in bug 1. From another tab, set the key `street-ranges` to `{"postal":"precious`. Press Undo in the first.
- Right: the notice of damaged data appears, and the data stays as it is until the clerk agrees to start over (README.md, rule 8).
- Seen: no such notice and no question, and the key was overwritten. A copy was left under `street-ranges.unread`, which the page never mentions or offers.

**3. A street of 200 known addresses is refused as having over 2,000.**

- Input: `Quay, 1 to 5000, except 101 to 4900` in Known addresses.
- Right: 200 addresses, 1 to 100 and 4901 to 5000. That's within every limit in README.md.
- Seen: none is known, and the editor says "A street can have up to 2,000 known addresses." It's minor, since the line is marked.

### For the owner to decide

- **A disputed door is in no crew's list.** The ticket asks for every address that a district's lines take in, but SPEC.md forbids assigning one that two claim. Riverside's and Old Town's lists both lack 22 and 24 Mill Road. The clerk gets a warning for 15 seconds, and the file says nothing.
- **Once the notice of a failed save is dismissed, it doesn't come back** while saves go on failing. I dismissed it, added a street and reloaded. The street was gone, with no second notice and no question on leaving.
- **Some real postal districts get an apostrophe in the CSV files,** which Excel shows. The lists of `[E1]` and `[02134]` have `'E1` and `'02134`. The ticket asks both for the district "as in the counts" and for a file that's written as the other exports are.
- **A pasted address can make up a street, with no remark.** `12 to 14 Mill Road` is house 12 in "to 14 Mill Road". `12 - 14 Mill Road`, `12 A Mill Road` and `12 1/2 Mill Road` go the same way. Each is drawn as a gap, but the real doors are in no list.
- **Give to moves unbuilt numbers,** as README.md says. With N on `odd 1 to 99`, S on `1, 99` and only those two built, the problem reads "1 and 99 are claimed by N and S", and giving it to S takes all of N's range. Giving 15 away from `odd 1 to 15` leaves a future 13A in no district.
- **A district's name of 240 bytes downloads nothing,** and the page doesn't say so. One of 200 works.
- **With 30,000 one-house streets,** loading takes 10 s and so does each key. With 3,000 streets a key takes 0.3 s. Tidy froze the page for 13 s over 30,000 lines of ranges.
- **On a 320-pixel phone, the lists' warnings cover the buttons.** After Riverside's and Old Town's, Orchard Hill's can't be tapped until one goes or is dismissed.

## 2027-01-09, second review, at 185c87a

I tried the released page in Chromium, with real key presses, where the first review hadn't looked: the editor's own undo around the page's rewrites, long histories, composed input, oddly encoded files, blocked storage, time zones, and fast typing beside a slow tab. I also tried rule 5 in short and sideways windows, line links and the list of changes at 30,000 addresses, up to 1,500 districts, and 2,000 lines on one street. About 7,000 random clicks and edits caused no panic, and the editor always matched what was saved.

I didn't try bugs 1 to 3 again, since the code hasn't changed. The numbers go on from them.

### Bugs

**4. After the page has rewritten a text, Ctrl+Z in the editor adds old lines to it, and they're saved.**

- Input: the known addresses are `Quay, 1 to 9`, and Postal has `[South]` and `Quay, 5 to 9`. In the editor, press Ctrl+A, and paste `[North]`, `Quay, 1 to 2` and `Quay, 3 to 4`. Every line ends in a newline. Tidy, and make the join. Click in the editor, and press Ctrl+Z once.
- Right: nothing changes, since README.md says that Ctrl+Z there doesn't undo a Tidy. Going back to an earlier text would be fair too.
- Seen: Postal is `[North]`, `Quay, 1 to 4`, `[South]`, `Quay, 5 to 9`, which it never was. The deleted district has five houses again, there's no remark, and the page says "Every known address has exactly one district." It's still so after a reload. The Undo button reverses it, if the clerk notices, but the lines go at the very end of the text.
- The same happens after Give to, opening a file, the Undo button, or an edit in another tab. Ctrl+A, Delete, the Undo button and then Ctrl+Z leaves the whole text there twice.
- Redo garbles lines too. In the example town, type `Mill Road, 44` on the empty last line, and Tidy. In the editor, press Ctrl+Z four times, which shows nothing, and then Ctrl+Shift+Z. The last line becomes `Pippin Close, odd 1 to 13, evenMMill Road, 44`.

**5. Undo stops after 200 steps, so texts that it promised to bring back are lost.**

- Input: on `Quay, 1 to 9`, choose Start with nothing, and Replace. Make 201 small edits. I typed one character in Service and Postal by turns. Then press Undo until it's disabled.
- Right: the old texts come back. The question says "Undo can bring them back until you reload or close this page", and README.md says that Undo lasts until a reload or another tab's change. Neither gives a limit.
- Seen: Undo was disabled after 200 presses, with Postal and the known addresses empty. A pause of two seconds in typing begins a new step, so one sitting can use them up.

**6. Turkish names don't match across case.**

- Input: the known addresses are `IŞIK SOKAK, 1 to 4`, and `[N]` has `Işık Sokak, all`. Look up `1 ışık sokak`.
- Right: it's in N. Those are one name in capitals and in small letters, and README.md says that names match whatever their case.
- Seen: it "isn't a known address, and no district claims it", and N's list has none of the four. It's minor, since the editor remarks on the line.

### For the owner to decide

- **A house that's added at the end of a known line with `except` is dropped, with no remark.** In the example town, add `, 49, 12A` to `Mill Road, 1 to 48, except 31, 33`. Both are read as exceptions, so neither is drawn, shown as a gap or exported. The same slip in Postal gets a remark.
- **Tidy erases that slip in Postal, and its remark with it.** `Quay, odd 1 to 9, except 5, even 2 to 8` and `Quay, odd 11 to 19` become `Quay, odd 1 to 19, except 5`. No address moves, and the preview shows it.
- **Tidy parts a comment from its range.** If that second line ends in `# by order 7`, the comment is left on a line of its own, where it seems to be about whatever comes next.
- **The lookup denies a known house that's typed as `10 A Mill Road`.** It says that it "isn't a known address, and no district claims it", and that no line names "A Mill Road", though 10A is Riverside's.
- **Ctrl+Z in the lookup field goes on into the editor,** once the field is empty, and takes back what was last typed there.
