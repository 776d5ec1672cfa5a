# Protocol Profile Builder

A page for cutting a sprawling draft standard down to a profile. You mark each feature as required,
optional or forbidden, for senders and for receivers. If two products could both conform and still
fail to talk, it draws them as two plugs that don't fit. When no such pair is left, the plugs close.

It's written in Stet, whose pages are experimental. It has no server, and has been tried only in
Chromium.

    stet run --watch    # serves it at http://127.0.0.1:8080, with Node 22.15 or later
    stet test           # runs the tests, some of them in Chromium
    stet prove          # proves the claims
    stet release        # writes the site to site/dist

## Using it

- **Profile** is where you set statuses. Pick a gap to see a pair that falls into it, and close it
  yourself or take one of the remedies under the plugs.
- **Requirements** is the table, to search, print or download as CSV. The CSV is a plain table, with
  no warnings, and has a last column, "Essential group", of `yes` or `no`. The Markdown download has
  the verdict, the table and both checklists.
- **Checklist** is for implementers, who tick what their product has and see whether it conforms.
  Under the lists, **These two products** tries the ticked sender against the ticked receiver.
- **Draft standard** is where you enter your own groups, features and dependencies, or bring them in
  from a spreadsheet, as described below. The two samples under **New** are made up.

A long name wraps, within a word if it has to, so the table and the checklists fit upright A4 and a
window 390 wide. A notice that's too tall for its corner scrolls.

The browser keeps one profile, and **Save to a file** keeps more or passes one on. Undo (Ctrl+Z)
goes back 200 steps, until you reload or another tab changes the profile.

After you save or delete a feature or a group, a notice names any decisions that were withdrawn, and
then each remaining feature whose status changed, for each role and in the table's order. It stays until
you close it. A feature that you've just added isn't listed.

Once another tab has changed the draft or the titles in any way, even their order, every open form says
so, and neither saves nor deletes. It works again only if they're put back just as they were. A change
to statuses or ticks alone doesn't stop a form. A question or an import's preview is stopped by any
change at all. Until you ask for that preview, **Import draft** isn't tied to any draft.

If the browser's copy can't be read, the page shows the sample, with a warning whose button downloads
that text exactly as it was kept. At the first change the warning goes, and the text is moved to the
storage key `document.unread`, which only the browser's developer tools can reach.

## Trying two products

**These two products** draws the ticked sender and receiver as plugs, with every ticked feature. If
they share a feature in every essential group, the plugs close. It says "These two can talk." only if
both conform as well, and otherwise says which doesn't.

If they share nothing in some essential group, the plugs stay apart, and each such group is marked,
and named in the table's order. The brief says that every failing pair shown really conforms, so those
plugs aren't drawn until both do, and a line says whose checklist to settle.

The panel changes nothing, offers no remedies, and isn't printed or downloaded. If no group is
essential, it says that there's nothing to check yet.

These are this page's choices, which the owner has accepted:

- If no product can conform for a role, that line says so and points to Profile, since no ticks would
  settle its checklist.
- The plugs are drawn as on Profile. A group with no tick on either side has no band, long names are
  shortened, and plugs of more than 10 rows have their marked groups at the top.

## Importing a draft

**Import draft** replaces the open draft with a CSV file in UTF-8, or with pasted cells, separated by
commas or tabs. **Download draft** writes such a file, and importing that changes nothing.

The first row has the headings, in any order and case. Only Group and Feature are required, and any
other column is ignored. Cells are trimmed, and blank rows are skipped.

| Heading | A cell holds | If the cell is empty | Without the column |
|-|-|-|-|
| Group | The group's name | The group above goes on | Refused |
| Feature | The feature's name | The row only names its group | Refused |
| Essential group | `yes` or `no`, on any of the group's rows | If all are, the group stays as it was, and a new one is essential | The same |
| Clause, Note | Any text | It's cleared | It's kept |
| Needs | Names under Feature, separated by semicolons | They're cleared | They're kept, but for any that's removed |
| Was | The feature's name in the open draft | It goes by its own name | The same |

**Under Needs, write a semicolon within a name twice:** `TLS; Débit;; net` is two needs, TLS and
`Débit; net`.

**Between tabs, a cell is quoted only if it begins with a quote, its closing quote ends the cell, and
there's no tab between the two.** In any other cell, quotes are just quotes, as in a ditto mark or
`"Shall" in the draft`. That leaves these limits:

- A cell can't hold a tab. It's split there, and the cells after it move one column along.
- A cell that really begins and ends with a quote, such as `"Legacy"`, loses them. To keep them, write
  `"""Legacy"""`. A ditto mark that's typed as `""` is an empty cell.
- A quote that opens a row's last cell can still be closed by one that ends a later row's first cell,
  if no tab comes between. The rows are then read as one, and the preview's only sign may be an ignored
  column. So don't put ditto marks in the first column.
- Quoting that's really broken isn't reported, and nor is a space outside the quotes. The quotes stay
  in the text, and a line break between them starts a new row.

A row is the open feature that its Was names. Failing that, it's the one with its own name, unless
another row's Was took that one. It keeps its decisions and ticks, even in another group. Any other
row is new, and has none. Groups match by name. What the sheet lacks is removed, and the titles stay.
Where new needs set decisions at odds, the newer wins, judged once on the finished draft.

A faulty sheet changes nothing, and all its problems are listed with their row numbers. Otherwise a
preview shows each decision that would be withdrawn and why, what's added, removed, renamed or
changed, whether the order changes, each status that changes, the verdict afterward and the columns
ignored. A list of more than 12 starts folded, but the withdrawn decisions never do. Confirming is one
step for Undo, and isn't possible once another tab has changed the profile.

The ticket leaves these open. They're this page's choices, which the owner has accepted:

- A name that's respelled only in its case or spacing is the same feature or group, and is listed as
  renamed. A group is spelled as on its first row.
- The order *changes* if groups or features that remain would be in another order in the table.
- A name, clause or note that differs from its cell only by spaces at its ends, or in how its lines
  end, is kept as it is.
- A need that's listed twice counts once, and a feature's own name under Needs is dropped.
- An ignored column may have a repeated heading, or none. The Was, Clause and Note of a row with no
  Feature aren't read.
- Broken quoting between commas is reported alone, since the rows after it can't be read.
- The download puts a `'` before a cell that a spreadsheet would run, such as `=1+1`. Importing takes
  off a `'` before a formula or a number.
- Clauses are downloaded as typed. Have your spreadsheet read that column as text, or it may turn
  5.10 into 5.1.
- A draft with a blank or repeated name can't be downloaded until it's mended, since it wouldn't
  come back as it was.

## What its words mean

The brief leaves these open. They're this page's choices, which the owner has accepted.

- A product *conforms* if it has all that's required for its role, nothing that's forbidden, all
  that its own features need, and something from each *essential* group.
- Two conforming products *can talk* if they share a feature in every essential group. That supposes that they
  can find the one they share, by negotiation or by being configured.
- A *gap* is an essential group in which some conforming pair shares nothing.
- A feature is *one-sided* if it's required for senders and forbidden for receivers, directly or
  through needs, in any group. That's allowed, and the verdict's words don't mention it. But a
  warning names those features, in the table's order, wherever the verdict is shown, printed or
  downloaded, and the verdict isn't green.
- A feature's needs apply within one role, and features may need each other in a circle. A file may
  list a need twice, or have a feature need itself. Every screen and download names each need once,
  in the order first listed, and never the feature itself.
- When two decisions clash, the newer one wins. The page asks first, or tells you afterward if it
  was a new dependency that set them at odds. One that's withdrawn by that same change takes no
  older one with it.
- No name is blank, and no two features or two groups share one, whatever their case, their spacing
  or any invisible characters. A file that breaks this, or has a blank title, isn't opened, even if
  an earlier version of the page wrote it. If a browser keeps such a profile already, it's shown
  with a warning, and can't be saved to a file until it's mended.
- A file with a key that the format doesn't have, at any depth, isn't opened, and the page names the
  key. Ids are free, and a key that has a default may be left out. In the profile that the browser
  keeps, such a key is ignored.
- A feature's *clause* is free text, and features may share one. While none has a clause, the table
  and its downloads number them by place, from §1.1. Once any has one, they show clauses as typed,
  and blank for the rest. A checklist's line shows only a clause that was typed.
- The plugs shorten a long name. If two in one group would then look the same, each gets the page's
  own number, as do two such groups. Once the draft has clauses, that's just its place, such as #2.
- A group holds at most 12 features, since at worst the search doubles with each one.

## Known limits

REVIEWS.md has the input for most of these. Those of pasted quotes are under Importing a draft.

- A form shows an imported name or note without its line breaks, and typing in that field saves it so.
  "7" at the end of one line and "14" on the next become "714".
- Importing the same sheet twice can withdraw a decision, if its Was names a feature that the sheet
  also adds. The preview does show that.
- Under Needs, Enter takes the first match, so typing TLS may add DTLS.
- A notice stays after Undo has taken back what it says, and Escape doesn't close it.
- A printed checklist names the roles only on its first page. A table that's printed while scrolled
  down may have a blank stretch, but loses no rows.
- The numbers that tell long names apart on the plugs, such as #2, are on no other screen.
- Two ticked products that can't talk get no answer until both conform.
- Any change, even a tick, takes away the button that downloads an unreadable profile, and Undo doesn't
  bring it back.
- If two tabs change the profile at the same instant, one change is lost.
- If a group is deleted while a feature is being moved by keyboard, the feature may land in the group
  that took its place.
- With many decisions, a status click takes about 0.5 s for 240 features, and 2.7 s for 480. With 1,200
  in essential groups, it takes 3 to 7 s, and opening Profile up to 10 s.

## The rules that it keeps

These are **proved** for every draft and every series of decisions. The proofs cover the answers that
are worked out in site/src/rules. The way there and back is **only tested**, for every rule: that a
button, box or form passes on what you entered, and that the answer is worded, drawn, printed and
downloaded as it should be. No proof rules out a panic, and only the search for the verdict is proved
to finish.

| Proved | Where | Also only tested |
|-|-|-|
| Requiring a feature requires everything it depends on. Forbidding one forbids all that depends on it. Nothing else is required or forbidden. | profile.stet | The reasons under the buttons |
| Nothing is both required and forbidden for a role. | profile.stet | |
| A feature gets the status that you choose. That withdraws just the decisions that can't stand with it, and none about the other role. | profile.stet | The notice of what else changed |
| Choosing a status calls for a question just when it would withdraw a decision about another feature. | ripple.stet | |
| A change to the draft withdraws a decision just when its feature has gone, or a new dependency sets it against a newer one that's kept. Such a clash always has a notice. The other decisions stay, in order. | profile.stet, ripple.stet | |
| An edit of the draft has a notice just when it withdraws a decision about a remaining feature, or changes such a feature's status. Each feature whose status changes is found once for its role, and no other is. | ripple.stet | That the notice names those features, under their new statuses and in order |
| A file's decisions are accepted just when they name listed features and don't contradict each other. No requirement or ban is then lost or made up. | profile.stet | Refusing a damaged file, or an unknown key |
| A saved profile reads back with the same groups, features and decisions, in the same order. | profile.stet | Its titles and ticks, that its names and keys pass the checks for a file, and the browser's own parser, storage and files |
| No edit gives a draft a blank or repeated name, if it had none. The check of a file's names fails just when one is blank or repeated, or a title is blank. | draft.stet, document.stet | Which names count as blank or the same, and that opening a file runs the check |
| Saving or moving a feature edits no other feature, and no group. A new need can still change their statuses. | draft.stet | That a valid edit is accepted, the order that it leaves, and deleting |
| Every failing pair that's found conforms, and shares nothing in its group. That holds after its spare features are taken off for drawing. | verdict.stet, search.stet | |
| No gap is missed. A profile that nothing can conform to is reported as that, and never as safe. | verdict.stet | How long the search takes |
| Each one-sided feature is found once, and no other. There's a warning just when there's such a feature. | one_sided.stet | That it names those features, in order, that it's beside each verdict, and the verdict's color |
| A remedy closes its gap, opens no other, withdraws none of your decisions, and leaves a product that can conform for each role. A gap has one just when some feature of its group is forbidden to neither side. | remedies.stet | That it does what its button says, and their order |
| A feature's needs are listed once each, and never include the feature itself. | draft.stet | Their order, and that each screen and download uses that list |
| Each feature appears exactly once per role in the checklist, with its status. | checklist.stet | Its clauses, hints and counts |
| Each feature has exactly one row in the requirements table, with its name, its group and both statuses. Once any feature has a clause, each row has its feature's own. | requirements.stet | The page's own numbers, the Needs column and the CSV's last column |
| A ticked product is called conforming just when it meets the definition above. | product.stet, document.stet | |
| **These two products** tries just the features that are ticked for each role. If any group is essential, it finds that they can talk just when both conform and they share a feature in every essential group. When two that conform can't, it finds just the essential groups in which they share nothing, in the table's order. Otherwise it finds just the products that don't conform. | trial.stet | That it keeps up with the ticks, the draft, Undo and other tabs |
| Two ticked products get plugs if they share a feature in every essential group, or if both conform, and not otherwise. There are no plugs while no group is essential. | trial.stet | The line that takes their place |
| A plug has every feature of its product, under that feature's group, and no other. A group on the plugs is marked just when it's essential and the two share nothing in it. | wiring.stet | That no feature is there twice, the order, the labels, and whether the plugs close |
| An import makes up no decision. It withdraws one just when its feature has gone, or it can't stand with a newer one that's kept. The titles and ticks stay, and a new feature has no tick. | revision.stet | Reading the sheet, and that the new draft is what it says. Matching its rows to the open features, which settles whether a feature has gone and whose decisions and ticks it keeps |
| The preview finds each decision that would be withdrawn, with a true reason. It finds each group and feature that's added, removed or changed, and each remaining feature whose status changes. Each is found once, and nothing else is. | revision.stet | The befores and afters, whether the order changes, the verdict that's shown and the ignored columns |

An import's result is a profile like any other, so the rules above hold after it too.

A little is also proved about the page itself, in app.stet and workspace.stet. It rests on Stet's
experimental model of a page.

- When choosing a status calls for a question, the decision isn't made without a yes.
- A change is made only by choosing a status, by a remedy, by editing the draft, the titles or the
  ticks, by an import, or by New or Open.
- An import is made only from its preview. It puts in place just what was previewed, and only if the
  profile is still the same.
- An edit of the draft or the titles is made only if both are still the ones that it started from.
  It's only tested that a form passes on the ones that it was opened on, that their order counts, and
  that nothing else stops it.
- When an edit of the draft calls for a notice, that's shown, with no time limit.
- All yes-or-no questions go through one function, `workspace.confirm`. That it ignores a yes once
  another tab has changed the profile is only tested.

The first five cover only the changes that go through `workspace.commit`. Undo and Redo save the
profile without it, and no claim stops other code in workspace.stet from doing so too. The comparison
that tells whether the profile is still the same is only tested.

These are **checked at run time**:

- A draft that's read is refused if it names a group or a need that it doesn't list, or has a group
  of more than 12. It's proved that no edit makes such a draft.
- A decision or a move has to name a feature of the draft.
- The draft that's made from a sheet is checked for all of that, and for a blank or repeated name,
  before it's previewed. That an accepted sheet always passes is only tested.

Undo, a second tab and the download of an unreadable profile are also **only tested**. Tests on
generated drafts of up to 12 features, with awkward names and ids, read back the plugs, the warning,
the needs, the table, the checklists, both downloads and a saved file. The search is also compared
with trying every pair of products, on drafts of six features.

That no name hides part of the table, a checklist or a notice is only tested, in Chromium, with names of
up to about 1,000 letters. The tests use print styles at A4's width, and real PDFs were checked by eye.

That **These two products** changes nothing, adds no step to Undo, and isn't printed or downloaded is
only tested. On generated drafts and ticks, its plugs, marks and sentence are compared with a plain
model.

That importing a download changes nothing is only tested too, on generated names, clauses and notes
full of quotes, semicolons, formulas and line breaks. Generated sheets are imported and compared with
a plain model, and with making just the changes that their preview lists, and the result is saved and
opened again. The rule for quotes between tabs is only tested, on generated cells full of them.

## How long it takes

The search takes first the features that have led it to the most dead ends. search.tests counts those
on hard drafts, and fails if they grow past a limit. No test times the page, so these clicks were
timed by hand, in the built site.

| Essential groups of 12 features | A click |
|-|-|
| 2, with no needs | 15 ms |
| 6, where each feature needs the last of the next group | 50 ms |
| 20 like that | 0.2 s |
| 20, half of them with the hardest needs that are known | 1.4 s |

The hardest has about 700 dead ends in a group, of a possible 4,096. Nothing proves that there's no
harder one.

An import's preview runs that search once. Timed in the same way, it took at most 0.3 s for 240 rows,
with no needs or with chains of them, and 0.6 s for 1,200 rows with no needs.

Saving or deleting a feature, with its notice, took about 0.15 s for 240 features and 0.6 s for 1,200,
with 240 decisions.

Trying two products needs no search. With every feature ticked for both roles and drawn, a tick took
about 25 ms for 240 features, and 0.1 s for 1,200. Opening Checklist took 0.3 s and 1.5 s.

## The code

site/src/rules has the rules, with no vars or views. workspace.stet has the open document and its
history, documents.stet opens and saves files, and site/src/views draws it all. An import goes through
cells.stet, sheet.stet, matching.stet, revision.stet and preview.stet, in that order.

It uses Stet's look, data table, sortable lists, undo, file button, icons, dialogs, toasts, tabs,
menu, tooltips, shortcuts and MultiSelect. It leaves out these parts, which might have fitted:

- The status buttons are in cards and not a data table, since they're a form that's never sorted
  or filtered.
- The gaps are picked by buttons and not tabs, since the plugs have to stay in place after the last
  gap has gone, in order to slide shut.
- Panes would fill the window and stay side by side, while this page scrolls, and stacks on a phone.
- The plugs aren't zoomable, since they're always drawn at a width that can be read.
- A tree view can't show dependencies that are shared or circular.
- An import's preview is lists, and not a data table, since each entry has just the details that
  changed. A diff view compares lines of text, so it couldn't tell a rename from a replacement.
- The import has no drop zone, since that also takes pasted files, and a spreadsheet may copy a
  picture along with its cells.
