# Protocol Profile Builder

This page helps a working group cut a sprawling draft standard down to a *profile*, a smaller set of
choices for one industry. You mark each feature as required, optional or forbidden, for senders and for
receivers. If two products could both follow the profile and still fail to talk, the page draws them as
two plugs that don't fit. It then gives you a requirements table and a checklist for implementers.

## Starting it

The page is written in Stet, whose pages are experimental. It has no server, and has been tried only in
Chromium. With Node 22.15 or later, run this, and open http://127.0.0.1:8080.

    stet run --watch

It starts on a made-up sample, and has four screens. You enter the features under **Draft standard**,
set their statuses under **Profile**, and hand out **Requirements** and **Checklist**.

## The words that it uses

- A draft has *features*, and each is in a *group*, such as Encoding or Transport. A feature may *need*
  others.
- A group is *essential* if two products can't talk without sharing one of its features.
- A product has one *role*, sender or receiver. For each role, a feature's *status* is required,
  optional or forbidden. A status that you chose yourself is a *decision*, and the rest follow from those.
- A product *conforms* if it has all that's required for its role, nothing that's forbidden, all that
  its own features need, and something from each essential group.
- Two conforming products *can talk* if they share a feature in every essential group. That supposes
  that they can find the one they share, by negotiation or by being configured.
- A *gap* is an essential group in which some conforming sender and receiver share nothing. The
  *verdict* says that there are gaps, that there are none, or that no product can conform.
- A *remedy* is a set of decisions that the page offers, to close a gap in one click.

## Making a profile

1. Choose **New** and **Blank draft**, and then **Import draft**. Paste these rows, and press
   **Preview** and **Confirm**.

   ```
   Group,Feature,Needs,Essential group
   Transport,HTTPS,TLS,yes
   Transport,MQTT,,yes
   Security,TLS,,no
   ```

2. Open **Profile**. The plugs are apart, since there's a gap: "In Transport, the sender has only MQTT
   and the receiver has only HTTPS."
3. Beside HTTPS, press **Required** for senders, and again for receivers. TLS becomes required too,
   since HTTPS needs it. The plugs close, and the page says "Any two conforming products can talk".
4. Open **Requirements**, which has this table to print or download.

   | Clause | Feature | Group | Sender | Receiver | Needs |
   |-|-|-|-|-|-|
   | §1.1 | HTTPS | Transport | MUST | MUST | TLS |
   | §1.2 | MQTT | Transport | MAY | MAY | |
   | §2.1 | TLS | Security | MUST *Needed by HTTPS* | MUST *Needed by HTTPS* | |

## What's proved, and what's only tested

The proofs cover the answers that are worked out in site/src/rules, for every draft and every series of
decisions. The way there and back is only tested: that a button or a form passes on what you entered,
and that an answer is worded, drawn, printed and downloaded as it should be.

| About | It's proved that | These are only tested |
|-|-|-|
| Statuses | Each follows from your decisions and the needs, and nothing is both required and forbidden. A change withdraws just the decisions that can't stand. | The reasons under the buttons |
| Questions and notices | A decision calls for a question just when it would withdraw one about another feature. An edit has a notice just when a remaining feature loses a decision or changes status. | Which features they name, in what order, and the notice after a decision |
| The verdict | Every failing pair really conforms, and no gap is missed. There's a warning just when senders must have what receivers must not. | How long the search takes |
| Remedies | Each closes its gap, opens no other and withdraws no decision. A gap has one just when some feature there is forbidden to neither role. | Their order, and that each does what its button says |
| The plugs | Each has just its product's features, and just the essential groups that they don't share are marked. | That none is drawn twice, the order, the labels, and whether they close |
| The table and checklists | Each feature appears exactly once per role, with its status. The table has its name, its group and any typed clause. A feature's needs are found once each. | That those are the needs shown, the hints, counts, the page's own numbers, the checklists' clauses and the CSV's last column |
| Ticked products | One is said to conform just when it does. Two that conform get the right answer on whether they can talk, and otherwise the right ones are blamed. | That the panel keeps up, and changes nothing |
| Editing the draft | No edit gives a blank or repeated name to a draft that had none. Saving or moving a feature edits no other. | Which names are the same, that a valid edit is accepted, the order, and deleting |
| Files | A saved draft and its decisions read back the same. A file's decisions pass just when they name listed features and agree, and its names just when none is blank or repeated. | Titles, ticks, damaged files, unknown keys, the steps of opening, and the browser's storage |
| Imports | No decision is made up, and the titles and ticks stay. The preview finds just the decisions, groups, features and statuses that change. | Reading the sheet, matching its rows to features, the rest of the preview, and that importing a download changes nothing |

A little is proved about the page too, on Stet's experimental model of one. A decision that calls for a
question waits for a yes, an edit's notice is shown, and only the expected actions make a change. An
import puts in place just what was previewed, and neither it nor an edit is made if what it started from
has changed. All of that covers only changes made through `workspace.commit`, which Undo and Redo don't
use, and which no claim forces new code to use.

Undo, telling whether another tab has changed something, and the layout are only tested. No proof rules
out a panic, and only the search for the verdict is proved to finish. A draft that's opened or imported
is checked at run time for unlisted groups or needs and for overfull groups.

## The rules in detail

### The draft

- A group holds at most 12 features, since at worst the search for a gap doubles with each one.
- No name or title is blank. No two features or two groups share a name, whatever their case, their
  spacing or any invisible characters.
- Needs apply within one role, and features may need each other in a circle. A file may list a need
  twice, or have a feature need itself. Every screen and download names each need once, in the order
  first listed, and never the feature itself.
- A feature's *clause* is free text, and features may share one.

### Decisions and notices

- Requiring a feature requires all that it depends on, and forbidding one forbids all that depends on it.
  Nothing else is required or forbidden.
- When two decisions clash, the newer one wins, and the older is withdrawn. The other role isn't
  affected. The page asks first, unless both are about the same feature.
- After a decision, a notice names the other features whose status changed, and goes by itself. It lists
  them as the draft stores them, which is the order that they were added, imported or rearranged in.
- A change to the draft withdraws a decision only if its feature has gone, or a new need sets it against
  a newer one. One that's withdrawn by that same change takes no older one with it.
- After you save or delete a feature or a group, a notice names any decisions about remaining features
  that were withdrawn. It then names each remaining feature whose status changed, for each role and in
  the table's order, but not one that you've just added. It stays until you close it.

### Gaps, remedies and the plugs

- Under Profile, pick a gap to see a pair that falls into it. Close it yourself, or take one of the
  remedies under the plugs. A remedy always leaves a product that can conform for each role. The other
  features that it would change are listed as the draft stores them.
- A feature is *one-sided* if it's required for senders and forbidden for receivers, directly or through
  needs, in any group. That's allowed, and the verdict's words don't mention it. But a warning names
  those features, in the table's order, wherever the verdict is shown, printed or downloaded, and the
  verdict isn't green.
- A group of which neither product has anything gets no band on the plugs. Plugs of more than 10 rows
  have their marked groups at the top.
- The plugs shorten a long name. If two in one group would then look the same, each gets the page's own
  number, as do two such groups. Once the draft has clauses, that's just its place, such as #2.

### The table and the checklists

- You can search and print the table, or download it as CSV. The CSV has no warnings, and has a last
  column, "Essential group", of `yes` or `no`. The Markdown download has the verdict, the table and both
  checklists.
- While no feature has a clause, the table and its downloads number them by place, from §1.1. Once any
  has one, they show clauses as typed, and blank for the rest. A checklist shows only a typed clause.
- On Checklist, implementers tick what their product has, and see whether it conforms.
- A long name wraps, within a word if it has to, so the table and the checklists fit upright A4 and a
  window 390 wide. A notice that's too tall for its corner scrolls.

### Trying two products

Under the checklists, **These two products** tries the ticked sender against the ticked receiver. Its
plugs are drawn as on Profile, with every ticked feature. It changes nothing, offers no remedies, and
isn't printed or downloaded.

- If no group is essential, it says that there's nothing to check yet.
- If the two share a feature in every essential group, the plugs close. It says "These two can talk."
  only if both conform as well, and otherwise says which doesn't.
- If both conform but share nothing in some essential group, the plugs stay apart. Each such group is
  marked, and named in the table's order.
- Otherwise there are no plugs, since every failing pair that's shown has to conform, and a line says
  whose checklist to settle. If no product can conform for a role, it says so and points to Profile.

### Importing a draft

**Import draft** replaces the open draft with a CSV file in UTF-8, or with pasted cells, separated by
commas or tabs. The first row has the headings, in any order and case. Any other column is ignored, and
may have a repeated heading, or none. Cells are trimmed, and blank rows are skipped.

| Heading | A cell holds | If the cell is empty | Without the column |
|-|-|-|-|
| Group | The group's name | The group above goes on | The sheet is refused |
| Feature | The feature's name | The row only names its group, and its Was, Clause and Note aren't read | The sheet is refused |
| Essential group | `yes` or `no`, on any of the group's rows | If all are, the group stays as it was, and a new one is essential | The same |
| Clause, Note | Any text | It's cleared | It's kept |
| Needs | Names under Feature, separated by semicolons | They're cleared | They're kept, but for any that's removed |
| Was | The feature's name in the open draft | It goes by its own name | The same |

**Reading the cells**

- Under Needs, write a semicolon within a name twice. `TLS; Débit;; net` is two needs, TLS and
  `Débit; net`. A need that's listed twice counts once, and a feature's own name is dropped.
- Between tabs, a cell is quoted only if it begins with a quote, its closing quote ends the cell, and
  there's no tab between the two. In any other cell, quotes are just quotes, as in a ditto mark or
  `"Shall" in the draft`.
- A `'` before a formula or a number is taken off.
- A faulty sheet changes nothing, and all its problems are listed with their row numbers. Broken quoting
  between commas is reported alone, since the rows after it can't be read.

**Matching the open draft**

- A row is the open feature that its Was names. Failing that, it's the one with its own name, unless
  another row's Was took that one. It keeps its decisions and ticks, even in another group. Any other row
  is new, and has none.
- Groups match by name, and each is spelled as on its first row. A name that's respelled only in its case
  or spacing is the same feature or group, and is listed as renamed.
- A name, clause or note that differs from its cell only by spaces at its ends, or in how its lines end,
  is kept as it is.
- What the sheet lacks is removed, and the titles stay. Clashes between decisions are judged once, on the
  finished draft.

**The preview**

- It shows each decision that would be withdrawn and why, what's added, removed, renamed or changed, each
  status that changes, the verdict afterward and the columns ignored.
- It says that the order changes if groups or features that remain would be in another order in the table.
- A list of more than 12 starts folded, but the withdrawn decisions never do.
- Confirming is one step for Undo.

**Download draft** writes a sheet, and importing that changes nothing. It puts a `'` before a cell that a
spreadsheet would run, such as `=1+1`. Clauses are written as typed, so have your spreadsheet read that
column as text, or it may turn 5.10 into 5.1.

### Saving and opening

- The browser keeps one profile. **Save to a file** keeps more, or passes one on.
- Undo (Ctrl+Z) goes back 200 steps, until you reload or another tab changes the profile.
- A file isn't opened if it breaks the draft's rules above, even if an earlier version of the page wrote
  it, or if its decisions contradict each other or name a feature that it doesn't list.
- Nor is it opened if it has a key that the format doesn't have, at any depth, and the page names the key.
  Ids are free, and a key that has a default may be left out. In the browser's copy, such a key is ignored.
- If the browser's copy has a blank or repeated name, or a blank title, it's shown with a warning, and
  can't be saved to a file until it's mended. Download draft also refuses a blank or repeated name.
- If the browser's copy can't be read, the page shows the sample, with a warning whose button downloads
  that text exactly as it was kept. At the first change the warning goes, and the text is moved to the
  storage key `document.unread`, which only the browser's developer tools can reach.

### Other tabs

- Once another tab has changed the draft or the titles in any way, even their order, every open form says
  so, and neither saves nor deletes. It works again only if they're put back just as they were. A change
  to statuses or ticks alone doesn't stop a form.
- A question or an import's preview is stopped by any change at all. Until you ask for that preview,
  Import draft isn't tied to any draft.

## Known limits

**Forms and notices**

- A form shows an imported name or note without its line breaks, and typing in that field saves it so. A
  note with "7" at the end of one line and "14" on the next then has "714".
- Under Needs, Enter takes the first match and not the exact one, so typing TLS may add DTLS.
- An open notice can cover a dialog's buttons until it's closed.
- A notice stays after Undo has taken back what it says, and Escape doesn't close it.
- If a group is deleted while a feature is being moved by keyboard, the feature may land in the group
  that took its place.

**Importing**

- Importing the same sheet twice can withdraw a decision, if its Was names a feature that the sheet also
  adds. Say that it renames TLS to TLS 1.0, and adds a new TLS. The second import removes TLS 1.0 with its
  decisions, and renames the new one in turn. The preview does show that.
- Between commas, a stray quote in the middle of a heading gets the sheet refused for missing headings,
  and not for broken quoting.
- Between tabs, a cell can't hold a tab. It's split there, and the cells after it move one column along.
- Between tabs, a cell that really begins and ends with a quote, such as `"Legacy"`, loses them. To keep
  them, write `"""Legacy"""`. A ditto mark that's typed as `""` is an empty cell.
- Between tabs, a quote that opens a row's last cell can be closed by one that ends a later row's first
  cell, if no tab comes between. The rows are then read as one, and the preview's only sign may be an
  ignored column. So don't put ditto marks in the first column.
- Between tabs, quoting that's really broken isn't reported, and nor is a space outside the quotes. The
  quotes stay in the text, and a line break between them starts a new row.

**The plugs and printing**

- The numbers that tell long names apart on the plugs, such as #2, are on no other screen, so you have to
  count down the group's list.
- Two ticked products that can't talk get no answer until both conform.
- A printed checklist names the roles only on its first page, so later pages have two unlabeled columns.
- A table that's printed while scrolled down may have a blank stretch of up to 10 rows, but loses none.

**Storage and size**

- Any change, even a tick in the sample, takes away the button that downloads an unreadable profile, and
  Undo doesn't bring it back.
- If two tabs change the profile at the same instant, one change is lost.
- With many decisions, a status click takes about 0.5 s for 240 features, and 2.7 s for 480. With 1,200
  in essential groups, it takes 3 to 7 s, and opening Profile up to 10 s.

## Working on it

    stet test       # runs the tests, some of them in Chromium
    stet prove      # proves the claims
    stet release    # writes the site to site/dist

All the tests take many minutes, so while you work, name a file or a folder, as in
`stet test site/src/rules`, which takes seconds.

### The code

site/src/rules has the rules and their claims, with no vars or views. workspace.stet has the open
document and its history, documents.stet opens and saves files, and site/src/views draws it all. The
claims about the page itself are in app.stet and workspace.stet.

| For | Look in site/src/rules at |
|-|-|
| The draft, and its names | draft.stet, naming.stet |
| Statuses, and what a change does to them | standard.stet, profile.stet, ripple.stet |
| The verdict, its remedies and its plugs | product.stet, search.stet, verdict.stet, one_sided.stet, remedies.stet, wiring.stet |
| The table, the checklists and ticked products | requirements.stet, checklist.stet, markdown.stet, trial.stet |
| Files | document.stet, file_keys.stet |
| An import, in the order that it goes | cells.stet, sheet.stet, matching.stet, revision.stet, preview.stet |
| Download draft | draft_csv.stet, which shares sheet_format.stet with sheet.stet |

### The tests

The page tests share helpers.tests, and the rules' tests share fixtures.tests. Every test of a second tab
is in views/other_tabs.tests.

Generated drafts of up to 12 features, with awkward names and ids, are read back from the screens, the
downloads and a saved file. They and generated sheets are compared with the plain models in model.tests
and model_sheet.tests, which have to stay separate from the code that they check. The search is also
compared with trying every pair of products, on drafts of six features. The layout is tested in Chromium,
with names of up to about 1,000 letters and print styles at A4's width.

### How long it takes

The search takes first the features that have led it to the most dead ends. search.tests counts those on
hard drafts, and fails if they grow past a limit. The hardest that's known has about 700 in a group, of a
possible 4,096, and nothing proves that there's no harder one. No test times the page, so these were
timed by hand, in the built site.

| Step | 240 features | 1,200 features |
|-|-|-|
| A status click, where each feature needs the last of the next group | 0.2 s | |
| The same, with the hardest needs in half the groups | 1.4 s | |
| An import's preview, with simple needs or none | 0.3 s | 0.6 s |
| Saving or deleting a feature, with 240 decisions | 0.15 s | 0.6 s |
| Opening Checklist, with everything ticked | 0.3 s | 1.5 s |
| A tick there | 25 ms | 0.1 s |

### Stet's parts

The page uses Stet's look, data table, sortable lists, undo, file button, icons, dialogs, toasts, tabs,
menu, tooltips, shortcuts and MultiSelect. It leaves out these parts, which might have fitted:

- The status buttons are in cards and not a data table, since they're a form that's never sorted
  or filtered.
- The gaps are picked by buttons and not tabs, since the plugs have to stay in place after the last
  gap has gone, in order to slide shut.
- Panes would fill the window and stay side by side, while this page scrolls, and stacks on a phone.
- The plugs aren't zoomable, since they're always drawn at a width that can be read.
- A tree view can't show dependencies that are shared or circular.
- An import's preview is lists, and not a data table, since each entry has just the details that
  changed. A diff view compares lines of text, so it couldn't tell a rename from a replacement.
- The import has no drop zone, since that also takes pasted files, and a spreadsheet may copy a
  picture along with its cells.
