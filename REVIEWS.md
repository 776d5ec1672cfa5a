# Reviews

## 2027-01-08, of 685db40

Four bugs, none of them in a proved rule. Each was seen in the built site, in Chromium.

### Bugs, worst first

**1. A form is saved with no warning after another tab has deleted its subject, or opened another
profile.**

- Input: open the cold chain sample in two tabs. In the first, choose Draft standard and Edit Batches.
  In the second, choose New and Sample: invoices. In the first, press Save.
- Right: the page says that another tab has changed this, and saves nothing. README.md: "If another
  tab changes what an open form or question is about, the page says so, and doesn't act on it."
- Seen: no warning, and the form's heading just turns into "New feature". Save adds the cold chain's
  Batches to the Building Trades Profile, in both tabs.
- With Edit group Security in place of Edit Batches, that profile gains an empty essential group, and
  its verdict becomes "No sender can conform".
- With Edit Offline backlog open while the second tab deletes that feature, Save brings it back as
  MAY for both roles. It was MUST.

**2. Pasted cells that begin with a quote are refused, or swallow the next row.**

- Input: paste this into Import draft, where → is a tab. The last two notes are ditto marks.

      Group→Feature→Note
      Encoding→JSON→Legacy
      Encoding→XML→"
      Encoding→EXI→"

- Right: three features, two of them with the note `"`. README.md: "Between tabs, a quote inside a
  cell is just a quote, which is how a spreadsheet copies one." Failing that, a problem at row 3.
- Seen: no problem is reported, and there's no EXI. The preview gives XML the note "Encoding EXI". In
  a blank draft, nothing else says that a row has gone. In one that has EXI, the preview offers to
  remove it and withdraw its decisions.
- The row `Encoding→JSON→"Shall" in the draft` gets the whole sheet refused, with "The quoting is
  broken: there's text after a cell's closing quote." The note `the "fast" one` is read properly.

**3. Editing an imported note runs its lines together.**

- Input: import this, choose Edit Backlog, type a full stop at the end of the note, and save.

      Group,Feature,Note
      Extras,Backlog,"Keep for 7
      14 days at sea"

- Right: the note gains a full stop, and 7 and 14 stay apart. README.md lets a note be any text, line
  breaks included, and the rest of the page shows a break as a space.
- Seen: the form shows "Keep for 714 days at sea", and "Keep for 714 days at sea." is saved. A name
  with a line break is shown run together in the form too, as "Offlinebacklog". Saving without typing
  in the field keeps the break.

**4. A need with a long name makes a checklist's line unreadable, in print and on a phone.**

- Input: import this, and open Checklist in a window 390 wide, or with print styles at A4's width
  (718).

      Group,Feature,Clause,Needs
      Security,TLS_AES_128_GCM_SHA256,9.1,
      Security,Session resumption,4.2.11,TLS_AES_128_GCM_SHA256

- Right: each name can be read, and the line fits the page. The checklist is what implementers are
  handed, and such names are usual in a standard.
- Seen: "Session resumption" runs down 15 lines, a letter or two on each. With print styles, the
  sender's hint reaches the receiver's box, and the receiver's runs off the right edge. The phone's
  page is wider than its window. Without the clauses, the name still takes 13 lines in print and 7 on
  the phone.

### For the owner to decide

README.md names each of these, but they could hurt someone.

- **"These two can talk" may rest on a forbidden feature.** After the ticket's case 2, untick JSON and
  CBOR, and tick XML for both roles. XML is MUST NOT for both, and is all that they share in Encoding.
  The plugs close, and the panel doesn't mention it. Only the lists above say that neither conforms.
- **Two that can't talk get no answer until both conform.** In case 1, leave out Live alarms, and the
  panel only says to settle the receiver's checklist. This is README.md's open question.
- **Long names that are alike can't be told from the plugs.** In a draft with clauses,
  TLS_AES_128_GCM_SHA256 and TLS_AES_128_CCM_SHA256 become "#1 TLS_AES…A256" and "#4 TLS_AES…A256".
  No other screen shows those numbers, so a vendor has to count down the list.
- **One tick puts an unreadable profile out of reach.** Its warning and download button go at the
  first change, even a tick in the sample, and Undo doesn't bring them back.

### What else was tried, and held

- The proved rules, on the page: 80 random drafts of up to 8 features, with circular needs and empty
  groups, 480 status clicks and 400 pairs of ticked products. The statuses, questions, gaps, plugs,
  checklists and These two products all agreed with a separate model that tries every product.
- The ticket's cases 1 and 2, Clear ticks, and 12 long names on a phone's plugs.
- Replacing a profile and getting it back, by Undo and from a file. A file that's cut short, repeats
  an id or begins with a byte order mark. Full storage, which the page warns of.
- Imports with names such as `256`, `__proto__`, `=1` and `x;`, a stray comma, lone CRs, two names
  swapped by Was, and the page's own download. Double clicks on Preview and on a remedy, Ctrl+Z from
  several places, and dragging a feature to another group.
- Searching and sorting the table, and printing all 240 rows of a long one.
- Size: with 240 features, no step took over 0.7 s, whichever of four patterns of needs they had. With
  1,200 in essential groups, opening Profile took up to 10 s and a status click 3 to 7 s.
