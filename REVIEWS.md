# Reviews

## 2027-01-08, of 685db40

Four bugs, none of them in a proved rule. Each was seen in the built site, in Chromium.

### Bugs, worst first

**1. A form is saved with no warning after another tab has deleted its subject, or opened another
profile.**

- Input: open the cold chain sample in two tabs. In the first, choose Draft standard and Edit Batches.
  In the second, choose New and Sample: invoices. In the first, press Save.
- Right: the page says that another tab has changed this, and saves nothing. README.md: "If another
  tab changes what an open form or question is about, the page says so, and doesn't act on it."
- Seen: no warning, and the form's heading just turns into "New feature". Save adds the cold chain's
  Batches to the Building Trades Profile, in both tabs.
- With Edit group Security in place of Edit Batches, that profile gains an empty essential group, and
  its verdict becomes "No sender can conform".
- With Edit Offline backlog open while the second tab deletes that feature, Save brings it back as
  MAY for both roles. It was MUST.

**2. Pasted cells that begin with a quote are refused, or swallow the next row.**

- Input: paste this into Import draft, where → is a tab. The last two notes are ditto marks.

      Group→Feature→Note
      Encoding→JSON→Legacy
      Encoding→XML→"
      Encoding→EXI→"

- Right: three features, two of them with the note `"`. README.md: "Between tabs, a quote inside a
  cell is just a quote, which is how a spreadsheet copies one." Failing that, a problem at row 3.
- Seen: no problem is reported, and there's no EXI. The preview gives XML the note "Encoding EXI". In
  a blank draft, nothing else says that a row has gone. In one that has EXI, the preview offers to
  remove it and withdraw its decisions.
- The row `Encoding→JSON→"Shall" in the draft` gets the whole sheet refused, with "The quoting is
  broken: there's text after a cell's closing quote." The note `the "fast" one` is read properly.

**3. Editing an imported note runs its lines together.**

- Input: import this, choose Edit Backlog, type a full stop at the end of the note, and save.

      Group,Feature,Note
      Extras,Backlog,"Keep for 7
      14 days at sea"

- Right: the note gains a full stop, and 7 and 14 stay apart. README.md lets a note be any text, line
  breaks included, and the rest of the page shows a break as a space.
- Seen: the form shows "Keep for 714 days at sea", and "Keep for 714 days at sea." is saved. A name
  with a line break is shown run together in the form too, as "Offlinebacklog". Saving without typing
  in the field keeps the break.

**4. A need with a long name makes a checklist's line unreadable, in print and on a phone.**

- Input: import this, and open Checklist in a window 390 wide, or with print styles at A4's width
  (718).

      Group,Feature,Clause,Needs
      Security,TLS_AES_128_GCM_SHA256,9.1,
      Security,Session resumption,4.2.11,TLS_AES_128_GCM_SHA256

- Right: each name can be read, and the line fits the page. The checklist is what implementers are
  handed, and such names are usual in a standard.
- Seen: "Session resumption" runs down 15 lines, a letter or two on each. With print styles, the
  sender's hint reaches the receiver's box, and the receiver's runs off the right edge. The phone's
  page is wider than its window. Without the clauses, the name still takes 13 lines in print and 7 on
  the phone.

### For the owner to decide

README.md names each of these, but they could hurt someone.

- **"These two can talk" may rest on a forbidden feature.** After the ticket's case 2, untick JSON and
  CBOR, and tick XML for both roles. XML is MUST NOT for both, and is all that they share in Encoding.
  The plugs close, and the panel doesn't mention it. Only the lists above say that neither conforms.
- **Two that can't talk get no answer until both conform.** In case 1, leave out Live alarms, and the
  panel only says to settle the receiver's checklist. This is README.md's open question.
- **Long names that are alike can't be told from the plugs.** In a draft with clauses,
  TLS_AES_128_GCM_SHA256 and TLS_AES_128_CCM_SHA256 become "#1 TLS_AES…A256" and "#4 TLS_AES…A256".
  No other screen shows those numbers, so a vendor has to count down the list.
- **One tick puts an unreadable profile out of reach.** Its warning and download button go at the
  first change, even a tick in the sample, and Undo doesn't bring them back.

### What else was tried, and held

- The proved rules, on the page: 80 random drafts of up to 8 features, with circular needs and empty
  groups, 480 status clicks and 400 pairs of ticked products. The statuses, questions, gaps, plugs,
  checklists and These two products all agreed with a separate model that tries every product.
- The ticket's cases 1 and 2, Clear ticks, and 12 long names on a phone's plugs.
- Replacing a profile and getting it back, by Undo and from a file. A file that's cut short, repeats
  an id or begins with a byte order mark. Full storage, which the page warns of.
- Imports with names such as `256`, `__proto__`, `=1` and `x;`, a stray comma, lone CRs, two names
  swapped by Was, and the page's own download. Double clicks on Preview and on a remedy, Ctrl+Z from
  several places, and dragging a feature to another group.
- Searching and sorting the table, and printing all 240 rows of a long one.
- Size: with 240 features, no step took over 0.7 s, whichever of four patterns of needs they had. With
  1,200 in essential groups, opening Profile took up to 10 s and a status click 3 to 7 s.

## 2027-01-08, a second review, of 47ed100

This looked where the one above didn't. The code hasn't changed since, so those four bugs stand. Three
more were seen in the built site, in Chromium. All are in how long names are shown, and none is in a
proved rule.

### Bugs, worst first

**1. The printed requirements table loses its Needs column when a name is long.**

- Input: import this into a blank draft. Forbid the first feature for both roles, open Requirements,
  and print it to a PDF, upright on A4 or Letter.

      Group,Feature,Needs
      Ciphers,TLS_ECDHE_ECDSA_WITH_AES_128_GCM_SHA256,
      Ciphers,ChaCha20,
      Transport,HTTPS,TLS_ECDHE_ECDSA_WITH_AES_128_GCM_SHA256
      Transport,MQTT,ChaCha20

- Right: all six columns, as on the screen. The printout itself says that a conforming product has
  "all that its features need", and that column is where it lists them.
- Seen: the type shrinks, and the table is cut off in the Receiver column. Needs is gone from every
  row, heading and all, so nothing says that MQTT needs ChaCha20, or that a column is missing.
- Names such as `urn:oasis:names:tc:SAML:2.0:profiles:SSO:browser` do the same. Bug 4 above is about
  the checklist, and this is the table.

**2. The notice of withdrawn decisions can't be closed by the mouse when it has a long name.**

- Input: import this into a blank draft. For senders, forbid the first feature and require HTTPS. Then
  choose Edit HTTPS, add the first feature under Needs, and save.

      Group,Feature
      Ciphers,TLS_ECDHE_ECDSA_WITH_AES_128_GCM_SHA256
      Transport,HTTPS

- Right: a notice that can be read and closed. It's the only word that a decision has gone, and it
  stays until it's closed.
- Seen: the name runs off the window, and pushes the × out with it, to 1,419 in a window 1,400 wide
  and to 409 in one 390 wide. Scrolling sideways doesn't reach it, and Escape doesn't close it. It
  stays over the page, and after Undo still says that the decision was withdrawn.

**3. On the screen, the requirements table cuts a group's name at about 16 letters.**

- Input: import this, and open Requirements in a window 1,400 or 1,920 wide.

      Group,Feature
      Authentication of devices,Certificates
      Authentication of users,Passwords

- Right: each row's group can be read, as it can in print and on a phone. A product needs something
  from each essential group, so it matters which one a feature is in.
- Seen: both rows say "Authentication o…", though the other columns have room to spare. Pointing at
  the cell shows no more, and the column can't be widened.

### For the owner to decide

None of these breaks a rule in README.md, but they could hurt someone.

- **Editing the draft changes other features' statuses without a word.** In the cold chain sample,
  delete XML, and EXI goes from MUST NOT to MAY for both roles. The page says only "Deleted XML."
  Deleting MQTT takes TLS 1.3 from MUST to MAY for receivers. Have JSON need XML, and JSON becomes
  MUST NOT with no notice at all. A status button and an import both list such changes.
- **Importing the same sheet twice can withdraw a decision.** Forbid a feature named TLS, and import
  a sheet with "TLS 1.0", whose Was is TLS, and a new "TLS". The first time is right. The second
  time, the preview offers to remove TLS 1.0, withdraw its ban, and rename the new TLS to TLS 1.0.
- **A printed checklist names the roles only on its first page.** The cold chain sample's second page
  has two columns with no headings, and Live alarms is MAY in one and MUST in the other.
- **Under Needs, Enter takes the first match, and not the exact one.** If DTLS is listed before TLS,
  typing TLS and Enter adds DTLS. The form does show which it took.

### What else was tried, and held

- The proved rules for remedies and imports, on the page: 70 random drafts of up to 8 features, with
  213 remedies and 70 imports that rename, move, remove and add needs. The decisions, each remedy's
  words, the preview's counts of withdrawn decisions and changed statuses, and Undo all agreed with a
  separate model. So did the statuses in both downloads, for 24 of those drafts.
- The table's Group filter, with `,`, `:`, `|` and `%` in the names, and its Sender filter. Sorting
  clauses such as 5.2 and 5.10, and scrolling through 240 rows, on a phone too.
- PDFs of the checklist in dark mode, and of a table of 1,200 rows. Printing a table that's scrolled
  down leaves a blank stretch of up to 10 rows in it, but loses none.
- A tab that was frozen, or brought back by Back, while another changed the profile. If two tabs click
  at the same instant, one click is lost, and both then show the same profile.
- Moving a feature by keyboard into a full group, or while Undo or another tab takes away the feature
  or a group. Nothing panics, though the feature may land in the group that took the deleted one's
  place.
- Double clicks on Go ahead and Cancel, Ctrl+Z under an open question, and opening one file twice.
- Files with a repeated key, a null, a wrong type, two profiles or 100,000 open brackets, which are
  all refused. Blocked storage, which the page warns of, and a site that's served without HTTPS.
- Size, with many decisions: a status click took about 0.5 s for 240 features, and 2.7 s for 480.
