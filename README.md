# Street Number Range Editor

A web page, with no server, for a clerk who assigns addresses to postal and service districts. You type ranges on the left, and each street is drawn beside them with its houses in their district's color. Addresses that are claimed twice or left out stand out, and link to the lines involved.

It's written in Stet, whose pages are experimental. It has only been tried in Chromium.

    stet run --watch    # serves it at http://127.0.0.1:8080, and needs Node 22.15 or later
    stet test           # the page's tests need Chromium
    stet prove
    stet release        # writes the site to site/dist

## Using it

The first visit has an example town, with a few mistakes to find.

    [Riverside]
    Mill Road, odd 1 to 47A, except 13
    Ferry Lane, all

    [Old Town]
    Mill Road, 13, even 22 to end   # a comment

- **Postal** and **Service** each hold lines like those. **Known addresses** lists the houses that exist, as in `Mill Road, 1 to 48, 10A` or `2A Pippin Close`. Help has the rest.
- **Look up an address,** or pick a house, to see which district has it and which lines say so.
- **Give to** settles a gap or an overlap, or moves one house, by rewriting the lines.
- **Tidy** shows the ranges that it can safely join, and why it left others apart, before it changes anything.
- The texts are saved in the browser as you type. They can be opened from files and downloaded, and the assignments can be exported as CSV.
- If the saved texts or the agreed version can't be read, a notice takes the place of the page. It offers to download that data as it is, or to start over, which asks first and erases only what can't be read. Erased texts leave three empty ones.

### When changes can't be saved

For as long as any change isn't saved, a notice under the toolbar says so, and a screen reader hears it. It can't be dismissed, and covers nothing. In a narrow window, where it scrolls with the page, the lookup panel has a reminder too. Each edit tries to save again, as does **Try again**.

If another tab changes the saved texts meanwhile, the notice says that too, and this tab's texts stay on the screen, to be downloaded. Nothing is saved until you choose **Keep this tab's texts** or **Use the other tab's texts**. Each takes all three texts, asks first, and can't be undone. A yes doesn't cover what the other tab saves while the question is open. Until you choose, you can type, but Undo, Redo, Tidy, Give to, opening a file, starting over and going back all refuse.

A tab that was asleep can have missed another's save. Its next edit then only shows that work, and says so. Typing isn't dropped: it's saved if it's in a text that the other tab left alone, and otherwise brings the same choice.

If the saved data is damaged meanwhile, it gets its usual notice, and the unsaved texts can be downloaded from there. Starting over drops them, and its question says so.

### One district's list

Each district in the counts has a button that downloads its addresses, as in `postal-Orchard Hill.csv`, with the columns `Street,Number,District`. The streets are in the strips' order, and each has its odd side and then its even side, in house order. The list comes from the texts as they are now, and a district with no addresses gets only the header. While the shown ranges or the known addresses have an unreadable line, it refuses, as the full export does.

**An address that another district claims too is in neither's list,** by rule 2 below, so a list has as many rows as the district's count. The download then comes with a warning that says how many were left out, and names the first. Listing every address that a district's lines take in would send two crews to one door, with nothing in either file to show it.

### What has changed since the agreed version

The **More** menu has these. There's at most one agreed version, and none at first.

- **Mark as agreed** saves a copy of all three texts in the browser, with the date. It names any unreadable line and refuses, though gaps and overlaps don't stop it. It asks before it replaces an agreed version. If the browser can't save the copy, it says so and changes nothing.
- **Go back to the agreed version** restores the three texts exactly, as one step that Undo reverses.
- **Forget the agreed version** asks first, and leaves the texts alone.
- **Export the changes** downloads a CSV file with a row for each changed address, and its district or problem before and now.

For the kind of district that's shown, an address has changed if just one version knows it, or if the set of districts that claim it differs. Unbuilt numbers don't count, and a renamed district is another district.

| Kind | The address |
|-|-|
| New | is known only now |
| Removed | is known only in the agreed version |
| Moved | went from one district alone to another alone |
| Settled | went from a gap or an overlap to one district |
| Unsettled | changed in any other way, so it's now a gap or an overlap |

A changed house has a diamond on its strip, and looking it up also says what it was, even if it's been removed. The number of changes is under the district counts, and opens a list. That begins with what each district gained and lost, where an overlap counts for none. Then come the streets, in the strips' order, with those that are gone last. Neighbors on one side with the same before and after make one entry, unless either version has another address between them. Choosing an entry looks up its first house.

While the shown ranges or the known addresses have an unreadable line, no changes are shown or exported, and the page links to that line.

## The rules that it keeps

1. House numbers sort by number and then by suffix, so 9 precedes 10 and 10A precedes 11.
2. An address claimed by two districts is never silently assigned. It's drawn as an overlap, counts for neither, has no district in the export, and is in no district's list.
3. Tidying leaves every known address in the same district, and every known gap and overlap as it was.
4. The page never says that nothing matches an address that it knows. A known address gets its explanation alone, and so does an unknown one that has no suggestions. "No matches" is only for text that lacks a house number or a street, and has no suggestions.
5. Once a known address is typed in full, its house is wholly on the screen and clear of the lookup panel, and its answer is in sight.
6. Give to moves the houses that it's given, and no other known address.
7. Tidy and Give to never write a line that the page then refuses, and they work on every text that can be read.
8. Saved data that can't be read stays exactly as it is until the clerk agrees to start over.
9. Every address that changed is reported exactly once, with its true before and after, and no other address is.
10. The agreed version changes only when the clerk agrees another, forgets it, or erases unreadable data.
11. A district's list has only known addresses, and none of them twice.
12. Downloading a list changes nothing that's saved.
13. Undoing or redoing never makes a text that the clerk never had.
14. The page never leaves a change unsaved without saying so.
15. No tab erases saved work that it hasn't shown, or damaged data, without asking.

### What's proved

These hold for every text, in any call that returns. None says that a call can't panic or take too long. Here "every line" means those of the shown ranges and the known addresses, so a bad line in Service doesn't stop Postal's Tidy or export.

- **Order.** Houses compare by number and then by suffix, and each street's known houses are in that order, once each (`house.stet`, `register.stet`).
- **Reading the ranges.** A line is accepted just if it fits the grammar in `grammar.stet`, and then has its ranges less its exceptions. It belongs to the heading above it, and any other line that isn't blank, a comment or a heading is reported (`clauses.stet`, `loose_sides.stet`, `span.stet`, `sheet.stet`).
- **Reading the known addresses.** An address is known just if a line that isn't reported lists it. No street appears twice, has over 2,000 houses, or has a name that a line of ranges couldn't begin with (`register.stet`). The streets' order and spelling, the limit of 30,000, and that a good line isn't refused are only tested. The exception that a remark names takes out no address, and one is found whenever there is such an exception. That it's the first, and that every line is looked at, are only tested.
- **Verdicts.** An address is assigned just when one district claims it, is a gap when none does, and is otherwise an overlap that names every claimant. Every known address is given that verdict (`verdict.stet`, `survey.stet`).
- **The counts.** A district's count is of the addresses that it alone claims. The overlaps and gaps are counted apart, and every known address is counted once (`survey.stet`).
- **The lists of problems** have every known gap and overlap, with its right verdict, and assign nothing (`survey.stet`). How houses are grouped into problems, and which lines those link to, are only tested. So it's only tested that settling a problem takes nothing from a district that has no part in it.
- **The export** runs just when every line can be read. It has one row for each known address, with the district that alone claims it. A gap or an overlap has no district, and has a remark, whose wording is only tested (`export.stet`).
- **Tidy** succeeds just when every line can be read, and its new text has no unreadable line. In that text, every known address is claimed by the same districts as before. So is any other number that was claimed, so no unbuilt house changes hands, and an unclaimed number never goes to two districts (`tidy.stet`).
- **The check that a join has to pass** is exact, over all 2.7 million house numbers. It refuses a join only if that would lose a number, or take in a known house or another district's number (`join.stet`, `landmarks.stet`).
- **Give to** succeeds if every line can be read and the district has a heading. Its new text has no unreadable line. In it, the given known houses are that district's alone, the street's other known houses are as they were, and nothing changes in any other street. Built or not, each plain number of the given range is that district's, no other district keeps any of the range, and no new overlap is made. Outside the range, an unbuilt number that was claimed keeps its districts, unless it has a letter and is within two numbers of an end. One that was unclaimed may go to the same district as the range (`giving.stet`).
- **The changes.** The comparison has an address just if one version alone knows it, or the districts that claim it differ. It has each once, with its right verdict in both versions (`changes.stet`, `change_meaning.stet`). Their export runs just when every line can be read, and has one row for each, with its district before and now (`export.stet`). Every change is in an entry of the list, and an entry has only changes that share its before and after (`change_list.stet`).
- **A district's list** is written just when every line can be read. It has one row for each known address that the district alone claims, and no other rows. They go a street at a time, with the odd side first and each side in house order (`export.stet`, `stops.stet`, `round.stet`). Downloading it never touches the browser's storage (`files.stet`). The file's name, and the warning of what's left out, are only tested.
- **Saving.** Before any save, the page has checked that the saved data can be read, or the clerk has agreed to erase it (`app.stet`). Before the texts are saved, it has also checked that it may replace what's there, and either side of a clash between tabs is dropped only after a yes. Going by what the page last read, it may replace only texts that it has shown, or the very ones that a yes was about. What it reads never drops its unsaved changes, and texts that differ from readable saved ones always count as unsaved (`copies.stet`). That the page reads the storage rightly, and just before the save, is only tested, as are the notices, their downloads, and which damaged data a yes erases. So rules 8, 14 and 15 are proved only in part. They're tested with each kind of edit, after a failed save, a missed one, or both.
- **The agreed version.** Only marking, forgetting and erasing call the code that saves it, and only after the clerk has said yes or the page has found no agreed version (`app.stet`). What they write, and that saving the texts doesn't touch it, are only tested.

What's proved of a CSV file holds once a leading `'` is taken off its cells. The files have one before a name that a spreadsheet might run or take for a number, such as `02134` or `E1`, and Excel shows it.

The proofs rely on Stet's libraries for trimming and matching names, reading CSV, and how a page runs. Apart from the steps of saving, they cover only `site/src/rules/`. That the page gives those rules the current texts and verdicts, and shows and saves their answers, is only tested.

### What's checked on every call

Tidy reads its new text back, and would refuse it if a known address had moved, though that's proved not to happen. Give to makes a like check of the street that it changes.

### What's only tested

- That Tidy finds the joins there are to make, bridges whole numbers only on request, and is quick on a long line, and that it and Give to keep comments and the spelling of other lines. Tidy needn't find the shortest text.
- Reading a typed address, that names match whatever their case and spacing, and what a mistake's message says.
- Each change's kind, the order of the streets, where an entry ends, that no change is in two entries, and each district's gains and losses. These are compared with a plain model, on generated pairs of versions (`revisions.tests`). That no change shows beside an unreadable line is tested on the page.
- Rules 4 and 5, on generated towns. Rule 5 is measured in windows from 320 to 1,280 pixels wide, without an on-screen keyboard.
- Rule 13, with real keys after each kind of edit. It relies on the browser dropping a field's undo steps when the field is taken out of the page and put back, as Chromium does.
- The explanations, the editor's remarks, and all that the page draws, saves and undoes. The page's tests run in Chromium, and include a region of 30,000 addresses.

A definition that a proof follows could itself be wrong. So the known addresses, verdicts, counts, problems, export, districts' lists, Tidy and Give to are also compared with a plain model (`worlds.tests`). Its generated registries have numbers around 0, 100 and 99,999, several letters, open ends, several exceptions to a line, and ranges of known addresses.

## Other rules and limits

- A range has the letters between its ends, and none past them. `1 to 47` has 13A but not 47A, and `except 13` leaves 13A in.
- Among the known addresses, `1 to 47A` lists its plain numbers and its two ends. A range within one number, such as `10A to 10D`, lists each letter.
- A known range whose ends are over 4,000 apart is refused, even if its exceptions leave few houses.
- Everything after `except` is an exception. A known line gets a remark that names the first one that takes out no address, such as 49 or 12A in `1 to 48, except 31, 49, 12A`. As in the ranges, each is judged against what comes before `except`, so one that repeats another gets none. A remark like this blocks nothing.
- A known line with no comma is one address, and all that follows its number is the street. So `12 to 14 Mill Road` is house 12 in "to 14 Mill Road". It gets a remark that names the street if that name's first word is a single letter, `to`, `and`, `-`, `&`, or a fraction such as `1/2` or `½`. No other first word gets one, so `12 bis Mill Road` and `12 14 Mill Road` make up a street in silence. For a real street such as A Street, write `A Street, 12`.
- A house number is 0 to 99,999, with at most one letter. There's no 12AA or 12½.
- Postal and service districts are separate, so an address has one of each. Two lines of one district may claim the same address.
- A street's name has no comma, `#` or square bracket.
- Names match whatever their case and spacing, so two that differ only in the kind of space are the same name. Turkish `IŞIK` isn't `Işık`, a curly apostrophe isn't a straight one, and Mill Rd isn't Mill Road, but the editor remarks on a street that has no known addresses.
- In the lookup, an address that's known as it's typed wins. Otherwise the page tries joining a lone letter to the number before it, and dropping a comma between a digit and exactly three more. If that gives a known address, as `10 A Mill Road` or `1,200 Mill Road` may, that one is explained.
- `odd 1 to 9, 21 to 29` is refused until it says whether the second range is odd, even or all.
- `odd`, `even` or `all` with no numbers of its own is a whole side. A line is refused if that could be misread, in any of the three texts:
  - One list has both a whole side and a range that names no side, as `1 to 47, odd` does. The clauses before the first `except` are one list, and all those after it are another. A single house isn't a range, even as `5 to 5`. So `all 1 to 20, odd`, `4, odd` and `1 to 47, except odd` are fine.
  - A whole side is followed by `and`, with no comma, and then by a range, as in `odd and even 1 to 20`. `odd, even 1 to 20` and `odd and even` are fine.
- In all three texts, a comma among a line's numbers is refused if a digit is right before it and exactly three are right after it. So write `1200` for one house, or `1, 200` for two. `1,3,5` is fine, and the comma that ends a street's name doesn't count, as in `Route 9,100`.
- A line that can't be read claims nothing, even if it was saved before a rule refused it. Until it's mended, the counts and any explanation that it could change carry a warning, and Tidy, Give to, the export and a district's list refuse to run.
- Tidy joins ranges that overlap or touch, so it may take in a lettered number such as 9A if that's unknown and unclaimed. It only bridges whole numbers if you tick its box.
- When Tidy joins lines, it drops an exception that took nothing out, and its remark goes with it. The comment of a line that's joined into another is left on a line of its own.
- Give to hands over a problem's whole range, built or not. If one district has `odd 1 to 99`, another has `1, 99`, and only those two are built, giving the overlap to the second hands it 3 to 97 as well. A gap or an overlap is split in two where a district that has no part in it claims an unbuilt number. An unbuilt letter in or next to the range can be left with no district: giving 15 away turns `odd 1 to 15` into `odd 1 to 13`, which lacks 13A.
- There can be 30,000 known addresses, with 2,000 in a street. At that size, typing in a list with one address to a line lags by most of a second, so write them as ranges. 30,000 streets of one house take 5 to 10 seconds to load. Tidy takes about 25 seconds over 30,000 lines of ranges. It can also take several if one street has hundreds of lines that overlap each other, or if you tick its box when one district has two long lists for a street that can't be joined.
- The list of changes names only the districts that gained or lost an address. A street or a district is spelled as it is now, unless it's gone, but an address's before is spelled as it was agreed. A removed house isn't drawn.
- With 30,000 changes, the list opens in under half a second, and typing lags up to about half as long again as with no agreed version. Those were measured by hand.
- A district's list of 30,000 addresses downloads in about a tenth of a second, measured by hand. The browser replaces any character that a file's name can't have, such as `/`. A district whose name has 240 bytes downloads no list, and nothing says so.
- Mark as agreed copies the texts as they are when its question is answered. Its date is the clerk's own. A saved agreed version that has an unreadable line counts as unreadable data.
- A file of up to 5,000,000 bytes can be opened. The browser keeps about that much for all three texts and the agreed version together, and a notice says when it can't save. Such a file opens in a few seconds, but can take minutes if it has millions of lines, or one line with a hundred thousand ranges.
- Districts get hues that are as far apart as is left. Past a dozen or so, some look alike, and it takes the line numbers or the lookup to tell them apart.
- A browser that crashes or is killed can lose the last minute of saves. It has no lock on its storage, so if two tabs save within a few milliseconds of each other, one's change can be lost.
- Undo goes back up to 200 steps, and lasts until a reload, or until another tab changes the texts.
- In the editor, Ctrl+Z and Ctrl+Shift+Z undo and redo only what's been typed since the page last rewrote that text. They leave the rewrite alone, whether it came from Tidy, Give to, a file, the More menu, the Undo and Redo buttons or another tab. Outside a field, they act as those buttons do. In an empty lookup field, Ctrl+Z undoes typing in the editor. In a text of 30,000 lines, a rewrite takes a little over a second, measured by hand.

## The code

- `site/src/rules/` has the rules, with no vars or views. `house`, `span` and `verdict` are the place to start, and `copies` says when a tab may save. `grammar` and `reading` define what a text means, `round` what a district's list has, `spelling` and `rereading` have the lemmas by which a written text reads back, and `change_meaning` has those that tie a change to the texts. Those six never run.
- `site/src/workspace.stet` has the saved texts and what follows from them. `agreed` has the agreed version, and `comparison` what has changed since. `lookup`, `cursor`, `commands` and `files` have the rest of the state.
- `site/src/views/` draws it, with a style sheet beside each view.

It uses Stet's look, code field, diff view, data table, panes, undo, uploads, icons, tabs, combobox, menus, dialogs, toasts, tooltips and shortcuts. It saves the texts without the storage slot, which only reads them, since a slot stops following other tabs once a save has failed. The notice of unsaved changes isn't a toast, which could be dismissed. It leaves out extra/zoomable, because a strip wraps to fit and needs no panning. The gains and losses are a data table, but the entries under them aren't, since each is a button, in a fixed order. The editor has its own line numbers, since the code field's can't take a district's color.
