# Protocol Profile Builder

A page for cutting a sprawling draft standard down to a profile. You mark each feature as required,
optional or forbidden, for senders and for receivers. If two products could both conform and still
fail to talk, it draws them as two plugs that don't fit. When no such pair is left, the plugs close.

It's written in Stet, whose pages are experimental. It has no server, and has been tried only in
Chromium.

    stet run --watch    # serves it at http://127.0.0.1:8080, with Node 22.15 or later
    stet test           # runs the tests, some of them in Chromium
    stet prove          # proves the claims
    stet release        # writes the site to site/dist

## Using it

- **Profile** is where you set statuses. Pick a gap to see a pair that falls into it, and close it
  yourself or take one of the remedies under the plugs.
- **Requirements** is the table, to search, print or download as CSV. The Markdown download has the
  table and both checklists.
- **Checklist** is for implementers, who tick what their product has and see whether it conforms.
- **Draft standard** is where you enter your own groups, features and dependencies. The two samples
  under **New** are made up.

The browser keeps one profile, and **Save to a file** keeps more or passes one on. Undo (Ctrl+Z)
goes back 200 steps, until you reload or another tab changes the profile.

## What its words mean

The brief leaves these open, so they're this page's choices.

- A product *conforms* if it has all that's required for its role, nothing that's forbidden, all
  that its own features need, and something from each *essential* group.
- Two products *can talk* if they share a feature in every essential group. That supposes that they
  can find the one they share, by negotiation or by being configured.
- A *gap* is an essential group in which some conforming pair shares nothing.
- A feature's needs apply within one role, and features may need each other in a circle.
- When two decisions clash, the newer one wins. The page asks first, or tells you afterward if it
  was a new dependency that set them at odds.
- A group holds at most 12 features, since at worst the search doubles with each one.

## The rules that it keeps

These are **proved** for every draft and every series of decisions. The proofs are about the answers
that the functions in site/src/rules give, and don't say that a call ends or never panics.

| Rule | Where |
|-|-|
| Requiring a feature requires everything it depends on. Forbidding one forbids all that depends on it. | profile.stet |
| Nothing is both required and forbidden for a role. | profile.stet |
| A feature gets the status that you choose, and no decision about the other role is withdrawn. | profile.stet |
| Every failing pair that's found conforms, and shares nothing in its group. It's still so once it's trimmed for drawing. | verdict.stet, search.stet |
| No gap is missed. A profile that nothing can conform to is reported as that, and never as safe. | verdict.stet |
| Each feature appears exactly once per role in the checklist, with its status. | checklist.stet |
| A set of features is called conforming just when it meets the definition above. | product.stet |

These are **only tested**:

- That the page shows those answers: the buttons, the plugs and the sentence under them, and the
  checklist with its ticks, hints and counts.
- The requirements table, and the CSV and Markdown downloads.
- That a remedy closes its gap, opens no other, and withdraws none of your decisions.
- That you're asked before a decision is overturned, and which ones survive a change to the draft.
- Editing the draft, Undo, saving, a second tab, and refusing a damaged or contradictory file.

The search is also compared with trying every pair of products, on small generated drafts.

## The code

site/src/rules has the rules, with no vars or views. workspace.stet has the open document and its
history, documents.stet opens and saves files, and site/src/views draws it all.

It uses Stet's look, data table, sortable lists, undo, file button, icons, dialogs, toasts, tabs,
menu, tooltips, shortcuts and MultiSelect. It leaves out these parts, which might have fitted:

- The status buttons are in cards and not a data table, since they're a form that's never sorted
  or filtered.
- The gaps are picked by buttons and not tabs, since the plugs have to stay in place after the last
  gap has gone, in order to slide shut.
- Panes would fill the window and stay side by side, while this page scrolls, and stacks on a phone.
- The plugs aren't zoomable, since they're always drawn at a width that can be read.
- A tree view can't show dependencies that are shared or circular.
