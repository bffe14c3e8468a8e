# Dividend Tax Reclaim

Countries often withhold more tax from a foreigner's dividend than their treaties allow. This web
page works out the excess from your trades and dividends, and writes one refund claim for each
country. It has no server, and your records stay in your browser. The six countries and their
treaties are invented, and you can look them up under **Treaties**.

- A **slip** is your bank's notice of one dividend payment. It gives the shares, the gross amount
  and the tax that was withheld.
- The **qualifying day,** or record date, is the day on which you had to hold those shares. The ones
  that you'd held for long enough by then are **eligible** for a refund.
- A **draft** is what you can claim from one country today. It changes whenever your records do.
- A **filing** is a draft that you've sent and marked as filed. It stays as it was sent.

## Your first claim

The page is written in Stet, whose pages are experimental. With Node 22.15 or later, run this and
open the address that it prints:

    stet run --watch

The page opens on an example customer. To work out a claim from nothing:

1. Press **Start my own**, and then **Replace everything**.
2. Under **You**, add a residence in Brevia since January 1, 2020.
3. Under **Shares**, add a company called Alder that's based in Aldmark. Then add a purchase of 100
   shares on January 5, 2026.
4. Under **Slips**, add Alder's slip A-1 for 100 shares. Its qualifying day is June 1, 2026, and its
   payment date is June 10, 2026. The gross dividend is 1000, and the tax withheld is 350.
5. Open **Claims**. Aldmark's draft is **200.00 ALK**, to be sent by December 31, 2029.

Aldmark may keep 15% from a resident of Brevia, which is 150 of the 350, and all the shares had been
held for its 45 days. Open the slip to see its checks and this working.

To send a claim, fill in your details under **You**, and open the draft. Print it or download its
schedule, which lists the payments, and press **Mark as filed** on the day that you send it. If you
have many trades and slips, use **Import a statement** under Shares or Slips.

## The rules and their limits

### Your holding

- **A holding period** runs from a purchase's settlement to the qualifying day. Days after that
  don't count. A sale takes the shares that settled first, of those that had been bought by then.
- **A trade that settles on its market's usual day** follows a correction of its date or of its
  company's country, even if that day was typed in. Any other settlement date stays. So a wrong
  country that's then put right can move a typed date, and nothing says so.
- **A split** changes the count without restarting the holding period. It comes before its day's
  trades, and also applies to trades that haven't yet settled. A leftover fraction of a share is
  dropped. A day's sales come last.
- **After a sale of shares that weren't there,** that company's later slips wait until its trades
  are corrected. A sale that merely settles before its purchase holds up the slips whose qualifying
  day or holding period falls in between. Each is held up whole, even if some of its shares were
  there all along.

### A slip's refund

- **A slip is claimed** in its country's draft if it has been paid, is in time, earns a refund, and
  isn't held back by the next section's rules. A deadline includes its last day. A payment long
  after its qualifying day isn't queried, so a mistyped year can revive an expired slip.
- **The refund** is the eligible shares' part of the tax beyond the treaty rate. The treaty is that
  of your residence on the day of payment, and odd cents go to the tax office. A slip for more
  shares than you held is claimed only for those that you did.
- **A claim is in its country's currency.** Only the overview converts, at fixed guide rates.
- **A slip's cautions,** such as a suspiciously high tax, are on its page, and the first is among
  the overview's concerns. A draft's screen and Slips don't show them.

### Claiming each payment once

- **Two slips of one company are one payment** if they have the same slip number. So are two that
  share a qualifying day or a payment date, unless both name a custody account and the accounts
  differ. The filed one counts, or else the first entered, and the other is a duplicate.
- **An earlier slip blocks a later one even if it isn't claimed itself.** So a slip that matches a
  duplicate is a duplicate too, even in another account, until that one is corrected or removed.
- **A special dividend that's paid with an ordinary one,** into the same account, has to be entered
  with it as one total. That can't be done once the ordinary one is filed.
- **Two company names, slip numbers or accounts are the same** if they differ only in case, spacing
  or invisible characters. The letters i, ı, I and İ count as one. A company can't be saved under
  another's name, and a typed number takes the spelling of its company's slip that has it already.
- **A dividend has one qualifying day.** A slip isn't claimed while another of its company, filed or
  entered earlier, has its payment date and another qualifying day. Its page names that slip and
  both days, and it's among the overview's concerns. Its verdict is "Qualifying days differ", unless
  it's also a duplicate, unpaid or expired. The overview counts its refund as not backed by your
  records.
- **A repeat that these rules miss can be claimed twice,** such as one under another company name.
  So a drafted slip is warned of if another, drafted or filed to the same country, has the same
  gross and tax withheld, and was paid at most seven days before or after it.
- **The warning** names the first such slip that was entered, its company, its reference if it's
  filed, and the account of each slip that has one. It's on the slip's page, on the overview and
  above the draft, and the slip's "Claimed only once" is a caution. Neither is ever printed. It
  changes no amount or verdict, doesn't block filing, and goes once both slips are filed.
- **The warning can be wrong either way.** It misses a repeat that differs by even a cent, such as a
  total that's entered again in parts, and anything else that fails one of its conditions. Two real
  dividends that happen to match are warned of, and that can't be dismissed.

### Custody accounts

If your shares are in several accounts, each may get its own slip for one dividend.

- **A slip may name its account,** in free text, and one that looks blank is none. The account is
  shown on the slip's page, under Slips, in the printed schedule and in its spreadsheet. Trades and
  splits have no account.
- **The accounts share one holding.** Together, a company's claimed slips of one qualifying day never
  have more eligible shares than had been held long enough on that day. Filed slips keep theirs, and
  the others take what's left in the order that they were entered. So with 900 shares, two slips for
  600 are claimed for 600 and 300, and the second's page says why. If the day's slips add up to the
  holding, each passes that check.
- **The page can't tell which account held which shares,** so recent shares count against the slip
  that was entered last. A slip that isn't claimed takes no shares, even if that's because it earns
  nothing. So another account's slip may be claimed on older shares that weren't in its account.
- **A line with fewer eligible shares than its slip** says in the printed schedule how many shares
  the slips ahead of it claimed in all, if they claimed any. The spreadsheet's last column,
  `claimed_on_other_slips`, has that number, or else 0.

### Sending and filing a claim

- **A filing** is dated the day that it's marked, and locks its companies and its slips, accounts
  included. Later slips start a new draft for that country. Withdrawing it frees its payments.
- **Printing freezes nothing.** What's filed is the draft on the day that it's marked, as its screen
  reminds you. If a slip or a detail has changed since the printout, or a payment has expired, the
  copy isn't what was posted. A claim that's posted and never marked stays on offer.
- **A filed slip's page shows the working that was sent.** It gives the total holding in place of
  the purchases, since a filing keeps only that, and so doesn't grow with your trades.
- **A filing that no longer agrees is flagged** on its own page, on the overview and under Claims.
  That's when a correction of the trades or residences would change a line's residence, eligible
  shares or refund, or when a line was cut short by another account's slip that's no longer claimed.
  A correct filing is flagged too if the filing that cut it short is withdrawn, and that slip was
  entered after its own. That flag goes when the slip is filed again.
- **The spreadsheet** doesn't protect every slip number or account, so one such as MAR25 may be read
  as a date.

### Importing a statement

A statement is comma-separated UTF-8, as a spreadsheet saves it, and the page has a sample to
download. It has at most 5,000 rows, under a heading that names the columns in any order. Every row
has `type`, `company`, `country` and `date`.

| `type` | It also has |
|-|-|
| `purchase` or `sale` | `shares`, and `settled`, which if blank or missing is the market's usual day |
| `split` | `ratio`, as in `3 for 2` (new for old) |
| `dividend` | `slip`, `shares`, `paid`, `gross` and `withheld`, and may have `account`. Its `date` is the qualifying day |

- **Dates** look like 2027-02-01. **Numbers** are plain digits, and amounts may have a point and one
  or two decimals. `settled` may be headed `settlement date`, and `account` may be `custody account`.
  No other form or name is guessed at.
- **These are ignored:** other columns, cells that a row's type doesn't use, spaces around values,
  and the case of headings, types and countries. So is a row with nothing in the columns above, or
  with only an account, which doesn't count toward the 5,000.
- **An unknown name makes a new company,** with the spelling and the country of its first row.
- **One bad row refuses the whole file,** and each is listed with its first fault and its number in a
  spreadsheet. A row is bad if it can't be read, has values that the forms refuse, or gives a country
  that isn't its company's. A file is also refused if it has no rows or too many, or if its heading
  lacks one of the first four columns, or repeats any of those above under either of its names.
- **A comma may cut a number in two,** so a row with a value beyond the heading's last cell is bad.
  If it has none there, `1,200` is read as 1. A file that's cut short inside its last amount isn't
  noticed either.
- **A row that matches an entry of its company is never added.** A trade matches by type, date and
  shares, a split by date, and a dividend by slip number. Each existing trade matches only one row,
  exact matches first and then in the file's order. A split or a dividend also matches one that an
  earlier row added. The other rows are added in the file's order, and are then like typed entries,
  so a dividend under another number may be a duplicate or be warned of.
- **A matching row corrects nothing.** It's "already here" if its other values agree, and otherwise
  it "differs". A ratio is compared as it's written, so 4 for 2 differs from 2 for 1. An account is
  compared only if the row names one, and then differs if the slip has another or none.
- **Matching can be wrong either way.** Identical trades in separate statements are taken for one,
  even if they're two accounts', so put both in one file or type the second in. A purchase that a
  second statement gives in parts is added again. So is a split that it dates a day later, and an
  entry that you've since removed, or whose company you've renamed.
- **Nothing changes before a yes to the preview.** That names the new companies, counts what's new
  and what's already here, lists the rows that differ, and shows each draft before and after. It
  names each ignored column that has a value in it, by its place if it has no heading. It also names
  each company whose trades wouldn't add up and each filing that wouldn't agree, even if that's so
  already, and neither blocks the import. If nothing is new, there's no yes. If the records have
  changed since it was shown, a yes imports nothing and shows a fresh preview.

### Saving, backups and Undo

The page only knows the filings in its own records. If one is lost or forgotten, its payments are
offered again once they're entered or restored, and its reference can be reused. So keep a backup,
which you can save and open under **You**.

- **If a save fails,** every screen says that a reload will lose the latest changes, filings
  included, and offers a backup that has them. That can't be dismissed, is never printed, and goes
  once a save succeeds. Other tabs don't see those changes. If one of them saves meanwhile, this tab
  can't save until it's reloaded, so download its backup first.
- **Opening a backup never forgets a filing.** A backup is refused if it lacks a filing that's here,
  exactly as it was sent, down to its companies' names. That's judged when it's chosen, and again at
  the yes. The refusal changes nothing and names the missing references. Starting over first lets
  the backup open. A backup can also bring back a filing that you've withdrawn, without saying so,
  and its payments are then no longer offered.
- **Starting over and loading the example forget the filings,** and their question names each one
  with its amount. If another tab files a claim before the yes, nothing is replaced.
- **What you add to the example stays part of it.** Your dividends join its invented ones in a claim,
  the printout doesn't say so, and **Start my own** erases them too.
- **Undo** puts back the records from before the latest removal or replacement, and lasts ten
  seconds. After a backup, it takes away the filings that the backup brought, and it never forgets
  any other. Removing a company asks no question, and takes its trades and slips.
- **An import's Undo** takes back all of it. It's offered until it's dismissed, or until this tab's
  next change or reload. If another tab has changed the records since, it's refused.
- **Saved records and backups are checked each time that they're read.** They're refused if they
  have an entry that contradicts another, a refund that's more than its tax, a payment that's filed
  twice, two filings with one number, or a filing whose slip has changed or whose company has gone
  or changed country. A filed line's figures aren't worked out again.
- **Saved records that can't be read** are offered under You as a download, unchanged, for as long
  as the browser keeps their text. If that has happened more than once, each text is offered. The
  page shows the example in their place, with a warning that goes at the next change.

### Large records

The overview and a draft's screen show the first five warnings, with their total and a button for
the rest. The overview does the same for its concerns. With more than five companies, Shares has a
field that lists them by name, and finds one as you type, in place of the tabs.

A statement of 5,000 rows usually takes under a second to preview, and less to import. Accounts add
about a second, or some five seconds if all the slips are for one dividend. The slow case is one
company with thousands of both trades and slips. With 2,500 of each, the preview takes about six
seconds, and each later change or reload takes three to six.

### Records from an earlier version

Older records and backups still open. If they're from before there were accounts, their slips have
none. Their filings lose any lists of purchases as they're read, and a version that kept those lists
can't read a filing that this one saved.

- **What they filed stays filed,** with its amounts, even a pair of slips that would now be turned
  down for their spellings or their qualifying days. That alone doesn't flag it. So that such a pair
  opens, the check on reading compares filed slip numbers letter for letter, and tells filed
  accounts apart by an İ. Slips that aren't filed go by today's rules.
- **Two companies whose names look the same stay separate,** and a statement's rows go to the first
  of them. But two that an earlier version told apart by a Turkish ı or İ each keep their own rows.

## What's proved, and what's only tested

Each promise in this table is proved for every input, as far as its second column says. The files
are in site/src, and end in .stet. Three limits apply to many of the proofs:

- **No proof says that the records get saved.** The notice of a failed save is only tested, and so
  is that a filing takes little more room than its slips.
- **A claim's figures are proved while it's a draft.** That its filing is flagged after a correction
  is only tested.
- **Which spellings count as the same** company name, slip number or account is only tested.

| Proved | Where the proof stops | Files |
|-|-|-|
| **No payment is claimed twice,** in one claim or in two, whether drafted or filed. Two slips are one payment exactly when the rule above says so, and a company can't be saved under another's name. | A repeat that the rule misses counts as another payment. Filings that come from older records or a backup may repeat a payment in two spellings. | claims, register, slips, slip_numbers, accounts, older_spellings, edits |
| **A drafted slip is warned of** exactly when the rule above says so. The warning names the first such slip, and changes no claim. | Where it's shown, its words, and the company, accounts and reference that it gives are only tested. | lookalikes |
| **No refund is more than the tax withheld,** or leaves a country less than its treaty rate. It's exactly what the rule above gives. | The rates, holding periods and time limits are taken from the tables in treaties.stet. Tests compare those with a second copy. | assessment, review, claims |
| **Eligible shares never exceed the settled holding** on the qualifying day. A slip gets the shares that had been held long enough and that other accounts have left, up to its own number. The holding and each share's age follow from the trades and splits, in the order above. | Nothing says that the old shares were in this slip's account. Working out a trade's usual settlement day is only tested. | history, assessment, review, claims |
| **Several accounts never claim a share twice for one qualifying day.** A draft never takes the drafted and filed shares past that day's limit. Nor does it take those of one company and payment date past the settled holding. | Slips that share neither date each get the whole holding. Older filings may already be past it. | claims, shared_holding |
| **A split never restarts the holding period.** The shares of any age split by the same ratio, rounded down. The settled holding was at least the eligible shares on each day of the holding period. | For the days before a split, that last sentence is only tested. | lots, history, assessment |
| **A slip is claimed exactly when the rules above say so,** in its country's one draft. A deadline is the day that the country's time limit gives. If a slip is set aside, the reason is true. | Which of several true reasons is given, its wording, and which trade is blamed when the trades don't add up are only tested. | review, review_specs, claims, treaties, verdict |
| **Filing records just the claim that it's given,** and succeeds exactly when that's still a draft and your details are complete. Withdrawing frees just the filing that it's given, and is refused if that has gone. | What counts as complete, and that the page passes the claim that it showed, are only tested. | filing, register |
| **A claim's schedule has each line's figures and account,** and the other slips' whole count on a line that's short of its slip. Its refunds add up to the claim's. The day to send it by is its earliest deadline. | The company's name, the rows' order, and turning the rows into the printout and the spreadsheet are only tested. | schedule, claims |
| **No form or button that edits or removes an entry changes a filing,** or the slips and companies that it locks. Saving a slip, a trade or a residence loses no other entry. Removing an entry removes no other, except that a company takes its own. A refused change changes nothing. | That the page passes the entry that it showed is only tested, and so are editing your details and Undo. Filing, withdrawing, replacing the records and Undo are the only other ways to change the records. | changes, edits, state, app |
| **Opening a backup never forgets a filing.** It replaces the records exactly when it has each of their filings, as it was sent. Starting over or loading the example forgets a filing only after a yes to a question about it. | The words of the question and of a refusal are only tested. So is that Undo forgets no filings but those that a backup brought. | replacing, app |
| **An import adds all of its new entries, or none,** after those that are there, and changes no entry or filing. It succeeds exactly when the records haven't changed since the preview. Its Undo gives those records back, and succeeds exactly when they're as the import left them. | That the preview shows just those entries and waits for a yes is only tested. So is that the new entries have ids of their own, and are what the forms would have made. | importing |
| **An import adds just the rows that have no match.** Of the trades that match each other, the records end up with as many as they had or as the rows have, whichever is more. A split or a dividend is added at most once. So the same rows add nothing a second time. | Reading the file, finding each row's company, and comparing with all of the records are only tested, so importing a whole file twice is too. So are which of several matching rows is added, their order, and which rows are said to differ. | matching |
| **The page gets a yes first** whenever it files a claim, withdraws one, or replaces the records by a backup, the example or nothing. | What the question says is only tested. Claims about a page are experimental in Stet. | app |

No proof says that the page never panics. Nor does one cover today's date, or anything on the
screen: the forms, verdicts, overview, charts, printout, spreadsheet, an import's preview, Undo,
downloads and use from two tabs. The page tests compare those with figures that were worked out by
hand.

Three plain models check the rules on generated input. share_model.tests follows a holding share by
share. customer_model.tests follows a customer through duplicates, accounts, warnings, moves,
deadlines, filings and withdrawals. import_model.tests types in each statement's new rows, and
expects the same records and claims as its import gives.

## Working on the code

    stet test       # some of the tests need Chromium
    stet prove
    stet release    # writes site/dist, for a host that answers unknown paths with index.html

Start with site/src/review.stet, which decides whether each slip can be claimed. assessment.stet
works out its refund, claims.stet gathers the drafts, and state.stet gives them to the screens.
changes.stet says where the records are changed. The tests share helpers.tests, page_helpers.tests
and statement_cases.tests.

Of Stet's parts, the page uses the look, data_table for every table, dialog, toasts, tabs, tooltips,
uploads, icons, and combobox to find a company. Its forms keep a plain select, which suits some
dozens of companies. It leaves out menus, since a row has only two buttons. It leaves out
extra/undo, since a history of every change would let Undo take back a filing unnoticed. There's no
part for charts, so those are written here.
