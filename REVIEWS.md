# Reviews

## 2027-01-09, at 0816a25

I tried the released page in Chromium. On 538 random towns, Tidy, Give to, the number of changes and the districts' lists all matched a separate model. I also tried odd names and pasted addresses, up to 30,000 addresses in many shapes, a 320-pixel phone, keys in menus, Undo in the editor, two tabs (one frozen, or reached by Back), and full storage. The 30,000 of a district's list took under 0.2 s.

### Bugs

**1. After a failed save, Undo erases what another tab has saved.**

- Input: `big.txt` is any text of 3 MB, such as `[N]`, `Quay, 1 to 4` and 30,000 comment lines of 100 bytes. In tab A, on the example town, open it in Postal and then in Service. The second doesn't fit, and the notice says so. Open tab B, and add `New Street, 1 to 9` to Known addresses, which is saved. Go back to A, and press Undo.
- Right: New Street stays saved. README.md says that Undo lasts only until another tab changes the texts.
- Seen: A never showed New Street, and its Undo stayed enabled. Pressing it removed New Street from the saved data and from B, with no warning in either tab. B's Undo was then disabled, so nothing could bring it back.
- In a page test: open A on `Quay, 1` and `[N]`. Type `[S]` between `set_storage_full(true)` and `set_storage_full(false)`. In B, change the known addresses to `Quay, 1 to 9`. Undo in A leaves `Quay, 1`.
- If A types in place of Undo, B's work is kept. But A still can't save, even once its text is short, and its notice doesn't say that another tab is why.

**2. After a failed save, Undo replaces damaged data without asking.**

- Input: make a save fail, as in bug 1. From another tab, set the key `street-ranges` to `{"postal":"precious`. Press Undo in the first.
- Right: the notice of damaged data appears, and the data stays as it is until the clerk agrees to start over (README.md, rule 8).
- Seen: no such notice and no question, and the key was overwritten. A copy was left under `street-ranges.unread`, which the page never mentions or offers.

**3. A street of 200 known addresses is refused as having over 2,000.**

- Input: `Quay, 1 to 5000, except 101 to 4900` in Known addresses.
- Right: 200 addresses, 1 to 100 and 4901 to 5000. That's within every limit in README.md.
- Seen: none is known, and the editor says "A street can have up to 2,000 known addresses." It's minor, since the line is marked.

### For the owner to decide

- **A disputed door is in no crew's list.** The ticket asks for every address that a district's lines take in, but SPEC.md forbids assigning one that two claim. Riverside's and Old Town's lists both lack 22 and 24 Mill Road. The clerk gets a warning for 15 seconds, and the file says nothing.
- **Once the notice of a failed save is dismissed, it doesn't come back** while saves go on failing. I dismissed it, added a street and reloaded. The street was gone, with no second notice and no question on leaving.
- **Some real postal districts get an apostrophe in the CSV files,** which Excel shows. The lists of `[E1]` and `[02134]` have `'E1` and `'02134`. The ticket asks both for the district "as in the counts" and for a file that's written as the other exports are.
- **A pasted address can make up a street, with no remark.** `12 to 14 Mill Road` is house 12 in "to 14 Mill Road". `12 - 14 Mill Road`, `12 A Mill Road` and `12 1/2 Mill Road` go the same way. Each is drawn as a gap, but the real doors are in no list.
- **Give to moves unbuilt numbers,** as README.md says. With N on `odd 1 to 99`, S on `1, 99` and only those two built, the problem reads "1 and 99 are claimed by N and S", and giving it to S takes all of N's range. Giving 15 away from `odd 1 to 15` leaves a future 13A in no district.
- **A district's name of 240 bytes downloads nothing,** and the page doesn't say so. One of 200 works.
- **With 30,000 one-house streets,** loading takes 10 s and so does each key. With 3,000 streets a key takes 0.3 s. Tidy froze the page for 13 s over 30,000 lines of ranges.
- **On a 320-pixel phone, the lists' warnings cover the buttons.** After Riverside's and Old Town's, Orchard Hill's can't be tapped until one goes or is dismissed.
