# Street Number Range Editor

This is a web page for a clerk who assigns addresses to postal and service districts. You type each district's ranges of house numbers, and the page draws every street with its houses in their district's color. An address that two districts claim is an *overlap*, and one that none claims is a *gap*. Both stand out, and link to the lines involved. There's no server, so your work is saved in the browser as you type.

## Getting started

The page is written in Stet, whose pages are experimental, and it has only been tried in Chromium. With Node 22.15 or later, run `stet run --watch`, and open http://127.0.0.1:8080.

The editor has three texts. **Known addresses** lists the houses that exist, and **Postal** and **Service** each give ranges of them to districts. The first visit has an example town with a few mistakes to find, and here's a smaller one.

1. In the **More** menu, choose **Start with nothing**, and then **Replace**.
2. Type this in **Known addresses**.

       Mill Road, 1 to 10, 10A

3. Type this in **Postal**.

       [Riverside]
       Mill Road, odd 1 to 5
       Mill Road, odd 7 to 9
       Mill Road, even 2 to 6

       [Old Town]
       Mill Road, even 6 to 10

   The counts say "Assigned: 9 of 11 addresses." Under the street's strip are an overlap, "6 is claimed by Riverside and Old Town.", and a gap, "10A is in no district."
4. To see why, type `10A Mill Road` in **Look up an address**, or pick that house. The page says "Old Town stops at 10, and 10A comes after that."
5. Beside the overlap, press **Give to** and choose Old Town. Do the same for the gap. The page rewrites the lines, and says "Every known address has exactly one district."
6. Press **Tidy**, which shows the ranges that it can safely join, and why it leaves any others apart. Press **Make 1 join**. The page says "Made 1 join. No known address changed district.", and Postal now has this.

       [Riverside]
       Mill Road, odd 1 to 9
       Mill Road, even 2 to 4

       [Old Town]
       Mill Road, even 6 to 10A

7. Press the button beside Old Town's count, which downloads its list as `postal-Old Town.csv`.

       Street,Number,District
       Mill Road,6,Old Town
       Mill Road,8,Old Town
       Mill Road,10,Old Town
       Mill Road,10A,Old Town

**Help** shows the other ways to write a line, such as `Mill Road, odd 1 to 47A, except 13`. The More menu can export every assignment, or mark the texts as *agreed*, after which the page shows what has changed since.

## The rules that must always hold

A proof here covers every text, in any call that returns. None says that a call can't panic or take too long. The proofs rely on Stet's libraries for trimming and matching names, reading CSV, and how a page runs. Apart from the steps of saving, they cover only `site/src/rules/`, so it's only tested that the page gives those rules the current texts and verdicts, and shows, saves and undoes their answers.

**1. House numbers sort by number and then by suffix,** so 9 precedes 10 and 10A precedes 11.

- This is proved, and so is that each street has its known houses in that order, once each.

**2. An address claimed by two districts is never silently assigned.** It's drawn as an overlap, counts for neither, has no district in the export, and is in no district's list.

- It's proved that every known address is assigned just when one district claims it, is a gap when none does, and is otherwise an overlap that names every claimant. Under that verdict it's counted once, listed as a problem if it is one, and given one row of the export, which has its district or else a remark.
- The drawing and the wording are only tested, as is how houses are grouped into problems and which lines those link to. So it's only tested that settling a problem takes nothing from a district that has no part in it.

**3. Tidying leaves every known address in the same district,** and every known gap and overlap as it was.

- This is proved, and Tidy also checks it on every call. It's proved too that any other number that was claimed keeps its districts, and that an unclaimed one never goes to two. A join is refused only if it would lose a number, or take in a known house or another district's number.
- It's only tested that Tidy finds the joins there are to make, keeps to the limits below, and is quick on a long line.

**4. Give to moves the houses that it's given, and no other known address.**

- This is proved, and Give to also checks the street on every call. It's proved too that no other street changes. Built or not, each plain number of the given range is that district's, no other district keeps any of the range, and no new overlap is made. Outside the range, an unbuilt number that was claimed keeps its districts, unless it has a letter and is within two numbers of an end. One that was unclaimed may go to the same district as the range.

**5. Tidy and Give to work on every text that can be read, and never write a line that the page then refuses.**

- This is proved, for a gift to any district that has a heading.
- That they keep comments, and the spelling of other lines, is only tested.

**6. A known address that's typed in full is found and shown.** The page never says that nothing matches it. It gets its explanation alone, in sight, and its house is wholly on the screen and clear of the lookup panel.

- This is only tested, on generated towns, in windows from 320 to 1,280 pixels wide with no on-screen keyboard.

**7. A district's list has only known addresses, none of them twice, and downloading it changes nothing that's saved.**

- This is proved. So is that it has a row for each address that the district alone claims, a street at a time, with the odd side first and each side in house order.
- The file's name, and the warning of what's left out, are only tested.

**8. Every address that has changed since the agreed version is reported exactly once,** with its true before and after, and no other address is.

- This is proved of the comparison and its export. It's proved too that every change is in an entry of the list, whose changes all share its before and after.
- Each change's kind, the order of the streets, where an entry ends, that no change is in two entries, and each district's gains and losses are only tested.

**9. The agreed version changes only when the clerk agrees another, forgets it, or erases unreadable data.**

- It's proved that only those three call the code that saves it, and only after a yes or after finding no agreed version.
- What they write, and that saving the texts doesn't touch it, are only tested.

**10. No work is lost in silence.** The page never leaves a change unsaved without saying so, and no tab erases saved work that it hasn't shown without asking. Saved data that can't be read stays exactly as it is until the clerk agrees to start over.

- It's proved that before any save, the page has found that the saved data can be read, or the clerk has agreed to erase it. Going by what it last read, a tab replaces only texts that it has shown, or the very ones that a yes was about. Either side of a clash between tabs is dropped only after a yes. What a tab reads never drops its unsaved changes, and texts that differ from readable saved ones always count as unsaved.
- That the page reads the storage rightly, and just before the save, is only tested, as are the notices, their downloads, and which damaged data a yes erases. The tests try each kind of edit after a failed save, a missed one, or both.

**11. Undoing or redoing never makes a text that the clerk never had.**

- This is only tested, with real keys after each kind of edit. It relies on the browser dropping a field's undo steps when the field is taken out of the page and put back, as Chromium does.

**These rules rest on reading the texts rightly.**

- It's proved that a line of ranges is accepted just if it fits the grammar, and then has its ranges less its exceptions. It belongs to the heading above it, and any other line that isn't blank, a comment or a heading is reported. An address is known just if a line that isn't reported lists it. No street appears twice, has over 2,000 houses, or has a name that a line of ranges couldn't begin with. The check of a known line's exceptions finds one that takes out no address, if there is one, and names no other. Tidy and the CSV downloads run just when every line of the shown ranges and the known addresses can be read.
- The streets' order and spelling, the limit of 30,000, that a good known line isn't refused, and that names match whatever their case and spacing are only tested. So are the messages, the rest of the editor's remarks, and that no change shows beside an unreadable line.

A definition that a proof follows could itself be wrong. So the known addresses and rules 2 to 4, 7 and 8 are also compared with plain models, on generated registries that have extreme numbers, letters, open ends and several exceptions to a line.

## Other rules and limits

### Numbers and names

- A house number is 0 to 99,999, with at most one letter. There's no 12AA or 12½.
- A street's name has no comma, `#` or square bracket, and `#` begins a comment.
- Names match whatever their case and their kind or amount of space. But Mill Rd isn't Mill Road, Turkish `IŞIK` isn't `Işık`, and a curly apostrophe isn't a straight one. The editor remarks on a street that has no known addresses.
- Postal and service districts are separate, so an address has one of each. Two lines of one district may claim the same address.
- Districts get hues that are as far apart as is left. Past a dozen or so, some look alike, and it takes the line numbers or the lookup to tell them apart.

### Lines, in all three texts

- A range has the letters between its ends, and none past them. `1 to 47` has 13A but not 47A, and `except 13` leaves 13A in.
- Everything after `except` is an exception. The first one that takes nothing out of what comes before `except` gets a remark, which blocks nothing. One that only repeats another gets none.
- `odd 1 to 9, 21 to 29` is refused until it says whether the second range is odd, even or all.
- `odd`, `even` or `all` with no numbers of its own is a whole side. A line is refused if that could be misread, in either of two ways.
  - One list has both a whole side and a range that names no side, as `1 to 47, odd` does. The clauses before the first `except` are one list, and all those after it are another. A single house isn't a range, even as `5 to 5`. So `all 1 to 20, odd`, `4, odd` and `1 to 47, except odd` are fine.
  - A whole side is followed by `and`, with no comma, and then by a range, as in `odd and even 1 to 20`. `odd, even 1 to 20` and `odd and even` are fine.
- A comma among the numbers is refused if a digit is right before it and exactly three are right after it. So write `1200` for one house, or `1, 200` for two. `1,3,5` is fine, and so is `Route 9,100`, whose comma ends the street's name.
- A line that can't be read claims nothing. Until it's mended, the counts and any explanation that it could change carry a warning, Give to refuses as Tidy does, and a link to the line takes the place of any changes. A bad line in Service doesn't hold up Postal.

### Known addresses

- Here `1 to 47A` lists only its plain numbers and its two ends, so `except 12A` takes nothing out of it. A range within one number, such as `10A to 10D`, lists each letter.
- A line with no comma is one address, such as `2A Pippin Close`, and all that follows its number is the street. So `12 to 14 Mill Road` is house 12 in "to 14 Mill Road". A remark names the street if its first word is a single letter, `to`, `and`, `-`, `&`, or a fraction such as `1/2` or `½`. `12 bis Mill Road` and `12 14 Mill Road` make up a street in silence. For a real street such as A Street, write `A Street, 12`.
- There can be 30,000 known addresses, with 2,000 in a street. A range whose ends are over 4,000 apart is refused as too many for a street, even if its exceptions leave few houses.

### The lookup

- An address that's known as it's typed wins. Otherwise the page tries joining a lone letter to the number before it, and dropping a comma between a digit and exactly three more, as in `10 A Mill Road` and `1,200 Mill Road`. It does that only to find a known address, and not for suggestions or a removed house.
- An unknown address that has no suggestions gets its explanation alone. "No matches" is only for text that lacks a house number or a street, and has no suggestions.

### Tidy and Give to

- Tidy joins ranges that overlap or touch, so it may take in a lettered number such as 9A if that's unknown and unclaimed. It only bridges whole numbers if you tick its box, and it needn't find the shortest text.
- A join drops an exception that took nothing out, and its remark goes with it. The comment of a line that's joined into another is left on a line of its own.
- Give to moves one house that you've looked up, or a problem's whole range, built or not. If one district has `odd 1 to 99`, another has `1, 99`, and only those two are built, giving the overlap to the second hands it 3 to 97 as well. A gap or an overlap is split in two where a district that has no part in it claims an unbuilt number.
- An unbuilt letter in or next to the range can be left with no district. Giving 15 away turns `odd 1 to 15` into `odd 1 to 13`, which lacks 13A.

### Files

- Each text can be downloaded, or opened from a file of up to 5,000,000 bytes.
- A district's list comes from the texts as they are now, with the streets in the strips' order. A district with no addresses gets only the header. If a list leaves out overlaps, a warning says how many, and names the first.
- The browser replaces any character that a file's name can't have, such as `/`. A district whose name has 240 bytes downloads no list, and nothing says so.
- The CSV files have a `'` before a name that a spreadsheet might run or take for a number, such as `02134` or `E1`, and Excel shows it. What's proved of a file holds once that's taken off.

### The agreed version

There's at most one, and none at first. The More menu has these.

- **Mark as agreed** saves a copy of all three texts, with the clerk's own date. It names any unreadable line and refuses, though gaps and overlaps don't stop it. It asks before it replaces an agreed version, and copies the texts as they are when you answer. If the browser can't save the copy, it says so and changes nothing.
- **Go back to the agreed version** restores the three texts exactly, as one step that Undo reverses.
- **Forget the agreed version** asks first, and leaves the texts alone.
- **Export the changes** downloads a CSV row for each changed address, with its district or problem before and now.

For the kind of district that's shown, an address has changed if just one version knows it, or if the set of districts that claim it differs. Unbuilt numbers don't count, and a renamed district is another district.

| Kind | The address |
|-|-|
| New | is known only now. |
| Removed | is known only in the agreed version. |
| Moved | went from one district alone to another alone. |
| Settled | went from a gap or an overlap to one district. |
| Unsettled | changed in any other way, so it's now a gap or an overlap. |

A changed house has a diamond on its strip, and looking it up says what it was. A removed house can be looked up too, but isn't drawn.

The number of changes is under the counts, and opens a list. That begins with the districts that gained or lost an address, where an overlap counts for none. Then come the streets, in the strips' order, with those that are gone last. Neighbors on one side with the same before and after make one entry, unless either version has another address between them. Choosing an entry looks up its first house. A street or a district is spelled as it is now, unless it's gone, but an address's before is spelled as it was agreed.

### Undo

Any edit but typing is a *rewrite*. Tidy, Give to, opening a file, replacing all three texts, going back, Undo and Redo all make one.

- Undo goes back up to 200 steps, and lasts until a reload, or until another tab changes the texts.
- In the editor, Ctrl+Z and Ctrl+Shift+Z undo and redo only what's been typed since a rewrite or another tab last changed that text. Outside a field, they act as the Undo and Redo buttons do. In an empty lookup field, Ctrl+Z undoes typing in the editor.

### Saving

- The browser keeps about 5,000,000 bytes for the texts and the agreed version together. If it crashes or is killed, it can lose the last minute of saves. If two tabs save within a few milliseconds of each other, one's change can be lost.
- While any change is unsaved, a notice under the toolbar says so, and a screen reader hears it. It can't be dismissed, and covers nothing. In a narrow window, where it scrolls with the page, the lookup panel has a reminder too. Each edit tries to save again, as does **Try again**.
- If another tab changes the saved texts meanwhile, the two *clash*. The notice says so, and this tab's texts stay on the screen, to be downloaded. You can still type, but rewrites refuse and the texts aren't saved until you choose **Keep this tab's texts** or **Use the other tab's texts**. Each takes all three texts, asks first, and can't be undone. A yes doesn't cover what the other tab saves while the question is open.
- During a clash, Mark as agreed takes this tab's texts. The clash ends by itself if the other tab saves those same texts, or takes its change back.
- A tab that was asleep can have missed another's save. Its next rewrite then only shows that work, and says so. Typing is saved if it's in a text that the other tab left alone, and otherwise clashes.
- If the saved texts or the agreed version can't be read, a notice takes the place of the page. An agreed version with an unreadable line counts as such. You can download that data as it is, along with any unsaved texts. **Start over** asks first, and erases only what can't be read. Erased texts leave three empty ones, and the question says if unsaved changes will go too.

### Speed

These were measured by hand.

- In a list of 30,000 addresses, one to a line, typing lags by most of a second, so write them as ranges. A rewrite of a text that long takes a little over a second.
- It takes 5 to 10 seconds to load 30,000 streets of one house.
- Tidy takes about 25 seconds over 30,000 lines of ranges. It can take several if one street has hundreds of lines that overlap each other, or if you tick its box when one district has two long lists for a street that can't be joined.
- With 30,000 changes, the list opens in under half a second, and typing lags up to about half as long again as with no agreed version.
- A district's list of 30,000 addresses downloads in about a tenth of a second.
- The largest file opens in a few seconds, but can take minutes if it has millions of lines, or one line with a hundred thousand ranges.

## The code

`stet test` runs the tests, which need Chromium, `stet prove` proves the claims, and `stet release` writes the site to site/dist.

`site/src/rules/` has the rules and their claims, with no vars or views. Begin with `house`, `span` and `verdict`.

- `clauses`, `loose_sides`, `sheet` and `register` read the texts, and `doubts` remarks on them.
- `survey` finds the problems and the counts, and `strip` lays a street out. `typed_address` and `reasons` answer the lookup.
- `tidy` and `giving` change the ranges, using `merging`, `join`, `landmarks` and `rewriting`.
- `export` and `district_list` write the CSV files, and `refusal` stops those, Tidy and Give to.
- `changes` and `change_list` compare two versions, and `copies` says when a tab may save.
- `grammar`, `reading`, `spelling`, `rereading`, `change_meaning` and `district_list_meaning` never run. They have the definitions and lemmas for the proofs.

`site/src/` has the page's state.

- `three_texts` defines the texts, and `example` has the first visit's town.
- `saving` holds them, saves them and follows other tabs. `edits` changes them, and `history` has Undo's steps.
- `workspace` has the open text, and all that follows from the texts.
- `agreed` has the agreed version, and `comparison` has what's changed since.
- `lookup`, `cursor`, `commands` and `files` have the rest, and `app` has the page and the claims about saving.

`site/src/views/` draws it, with a style sheet beside each view that needs one.

Tests are in a `.tests` file beside what they test. `helpers.tests` has the steps that the page's tests share, and `readme.tests` runs the example above. In `rules/`, `worlds.tests` and `revisions.tests` have the plain models, and `region.tests` has 30,000 addresses.

The page uses Stet's look, code field, diff view, data table, panes, undo, uploads, icons, tabs, combobox, menus, dialogs, toasts, tooltips and shortcuts. It leaves out a few parts that might seem to fit.

- The storage slot only reads the texts, since one that saves stops following other tabs once a save has failed.
- The notice of unsaved changes isn't a toast, which could be dismissed.
- A strip wraps to fit, so it needs no extra/zoomable.
- The entries in the list of changes aren't a data table, since each is a button, in a fixed order.
- The editor has its own line numbers, since the code field's can't take a district's color.
