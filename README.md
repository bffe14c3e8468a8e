# Dividend Tax Reclaim

A web page that works out how much foreign tax was withheld from your dividends beyond the treaty
rate, and writes one refund claim for each country. The six countries and their treaties are
invented. It's written in Stet, whose pages are experimental.

It opens on an example customer. Change anything, or press **Start my own**, and then:

1. Under **You**, say where you've lived.
2. Under **Shares**, enter purchases, sales and splits. A chart shows the holding that they make.
3. Under **Slips**, enter each payment slip. Open one to see its checks and its working.
4. Under **Claims**, print each claim or download its schedule, and mark it as filed once it's sent.

**Import a statement,** under Shares and Slips, enters many trades and slips at once. The records
stay in your browser, and **You** can save or open a backup.

    stet run --watch    # serves the page, and needs Node 22.15 or later
    stet test           # some of the tests need Chromium
    stet prove
    stet release        # writes site/dist, for a host that answers unknown paths with index.html

## Slips from several accounts

A slip may name its **custody account,** in free text. Accounts are compared as slip numbers are,
and one that looks blank is none. Trades and splits have no account, and neither have the slips of
records that were saved before there were accounts.

- **Two slips of one company are one payment** if they have the same slip number. So are two that
  share a qualifying day or a payment date, unless both name an account and the accounts differ.
  The filed one counts, or else the first entered. A slip that matches a duplicate is a duplicate
  too, until that one is corrected or removed.
- **The accounts share one holding.** Together, a company's claimed slips of one qualifying day never
  have more eligible shares than had been held long enough on that day. Filed slips keep theirs, and
  the others take what's left in the order that they were entered. So with 900 shares, two slips for
  600 are claimed for 600 and 300, and the second's page and the printed schedule say why. A slip
  that isn't claimed takes none. If the day's slips add up to the holding, each passes that check.
- **The page can't tell which account held which shares,** so recent shares count against the slip
  that was entered last.
- **Slips that were paid together have one qualifying day.** A slip isn't claimed while another of
  its company, filed or entered earlier, has its payment date and another qualifying day. Its page
  names that slip and both days, and it's among the overview's concerns. Its verdict is "Qualifying
  days differ", unless it's also a duplicate, unpaid or expired. The overview counts its refund as
  not backed by your records.
- **A line with fewer eligible shares than its slip** says in the printed schedule how many shares
  the slips ahead of it claimed in all, if they claimed any. The spreadsheet's last column,
  `claimed_on_other_slips`, has that number, or else 0.
- **The account is shown** on the slip's page, under Slips, in a warning, in the printed schedule and
  in its spreadsheet. A filed slip's account is locked with the rest of it.

## Importing a statement

A statement is comma-separated UTF-8, as a spreadsheet saves it, and the page has a sample to
download. It has at most 5,000 rows, under a heading that names the columns in any order. Every row
has `type`, `company`, `country` and `date`.

| `type` | It also has |
|-|-|
| `purchase` or `sale` | `shares`, and `settled`, which if blank or missing is the market's usual day |
| `split` | `ratio`, as in `3 for 2` (new for old) |
| `dividend` | `slip`, `shares`, `paid`, `gross` and `withheld`, and may have `account`. Its `date` is the qualifying day |

- **Dates** look like 2027-02-01. **Numbers** are plain digits, and amounts may have a point and one
  or two decimals. No other form is guessed at.
- **Two columns have a second name:** `settlement date` is `settled`, and `custody account` is
  `account`. A heading with both names for one column repeats it. No other name is guessed at.
- **These are ignored:** other columns, cells that a row's type doesn't use, spaces around values,
  and the case of headings, types and countries. So is a row with nothing in the columns above, or
  with only an account, which doesn't count toward the 5,000. The preview names each ignored column
  that has a value in it, by its place if it has no heading.
- **An unknown name makes a new company,** with the spelling and the country of its first row.
- **One bad row refuses the whole file,** and each is listed with its first fault and its number in a
  spreadsheet. A row is bad if it can't be read, has values that the forms refuse, or gives a country
  that isn't its company's. A row with a value beyond the heading's last cell can't be read, since a
  comma may have cut a number in two. A file is also refused if it has no rows or too many, or if its
  heading repeats one of the columns above or lacks one of the first four.
- **A row that matches an entry of its company is never added.** A trade matches by type, date and
  shares, a split by date, and a dividend by slip number. The row is "already here" if its other
  values agree, and otherwise it "differs". Each existing trade matches only one row, exact matches
  first and then in the file's order. A split or a dividend also matches one that an earlier row
  added. The other rows are added in the file's order, and are then like typed entries.
- **A dividend that names an account** differs if its slip has another or none. A row that names no
  account is compared by its other values alone.
- **Nothing changes before a yes to the preview.** That names the new companies, counts what's new
  and what's already here, lists the rows that differ, and shows each draft before and after. It
  names each company whose trades wouldn't add up and each filing that wouldn't agree, even if that's
  so already, and neither blocks the import. If nothing is new, there's no yes. If the records have
  changed since it was shown, a yes imports nothing and shows a fresh preview.
- **Undo** takes back the whole import. It's offered until it's dismissed, or until this tab's next
  change or reload. If another tab has changed the records since, it's refused.

What an import can't tell:

- **Identical trades in separate statements are taken for one,** even if they're two accounts'. If
  there really were two, put both in one file or type the second in.
- **It corrects nothing.** A row that differs leaves its entry as it was. A ratio is compared as it's
  written, so 4 for 2 differs from 2 for 1.
- **A trade with another date or number of shares is another trade,** so one purchase that a second
  statement gives in parts is added again. So is an entry that you've since removed, or whose
  company you've renamed, and a split that a second statement dates a day later.
- **A comma in a number isn't always noticed.** If the row still has no value beyond the heading's
  last cell, `1,200` is read as 1. Nor is a file that's cut short inside its last amount.
- **If older records have two companies whose names look the same,** they stay separate, and rows go
  to the first of them. But two that an earlier version told apart by a Turkish ı or İ each keep
  their own rows.
- **A dividend under another slip number is added.** It's then a duplicate or is warned of, just as
  if it had been typed.

## Large records

The overview and a draft's screen show the first five warnings, with their total and a button for
the rest. The overview does the same for its concerns. With more than five companies, Shares has a
field that lists them by name, and finds one as you type, in place of the tabs.

A statement of 5,000 rows usually takes under a second to preview, and less to import. The slow case
is one company with thousands of both trades and slips. With 2,500 of each, the preview took 16
seconds, and working out the claims took 8 more at each reload or change. Accounts add about a
second to the import of 5,000 slips, or some five seconds if they're all for one dividend.

## Guarding against a second claim

- **If a save fails,** every screen says that a reload will lose the latest changes, filings
  included, and offers a backup that has them. That can't be dismissed, is never printed, and goes
  once a save succeeds. Other tabs don't see those changes. If one of them saves meanwhile, this tab
  can't save until it's reloaded, so download its backup first.
- **A filing keeps each slip's holding as a total,** so its size doesn't depend on the trades. A
  filed slip's page gives that total in place of its purchases. Older records lose their filings'
  lists of purchases as they're read, and an earlier version can't read a filing that this one saved.
- **What older records filed stays filed,** with its amounts, even a pair of slips that would now be
  turned down for their spellings or their qualifying days. That alone doesn't flag it.
- **Opening a backup never forgets a filing.** A backup is refused if it lacks a filing that's here,
  exactly as it was sent, down to its companies' names. That's judged when it's chosen, and again at
  the yes. The refusal changes nothing and names the missing references. Starting over first lets
  the backup open.
- **Starting over and loading the example forget the filings,** and their question names each one
  with its amount. If another tab files a claim before the yes, nothing is replaced. The page only
  knows the filings in its own records, so forgotten payments are offered again once they're entered
  or restored, and a reference can be reused.
- **Undo** puts back the records from before a removal or a replacement. After a backup, it takes
  away the filings that the backup brought. It never forgets any other.
- **A drafted slip is warned of** if another slip, drafted or filed to the same country, has the
  same gross and tax withheld, and was paid at most seven days before or after it. The warning names
  the first such slip that was entered, its company, its reference if it's filed, and the account of
  each slip that has one. It's on the slip's page, on the overview and above the draft, and the
  slip's "Claimed only once" is a caution. Neither is ever printed. It changes no amount or verdict,
  and doesn't block filing.
- **The warning can't notice** a repeat whose gross or tax differs by even a cent, such as one total
  that's entered again in parts. Nor can it notice one that was paid eight or more days apart, one
  whose company is in another country, or one of a slip that's neither drafted nor filed in these
  records. Once both slips are filed, it goes. Two real dividends that happen to match are warned
  of, and that can't be dismissed.
- **A filing that no longer agrees is flagged** on its own page, on the overview and under Claims.
  That's when a correction of the trades or residences would change a line's residence, eligible
  shares or refund, or when a line was cut short by another account's slip that's no longer claimed.
  The filed copy stays as it was sent.
- **Printing freezes nothing.** What's filed is the claim on the day that it's marked, so the draft's
  screen says to mark it on the day that it's sent. If a slip or a detail has changed since the
  printout, or a payment has expired, the copy isn't what was posted. A claim that's posted and never
  marked stays on offer.
- **Saved records that can't be read** are offered under You as a download, unchanged, for as long
  as the browser keeps their text. If that has happened more than once, each text is offered. The
  page shows the example in their place, with a warning that goes at the next change.

## Where the brief was silent

- **A special dividend that's paid with an ordinary one,** into the same account, has to be entered
  with it as one total, since their slips would be taken for one payment. That can't be done once
  the ordinary one is filed.
- **Two company names, slip numbers or accounts are the same** if they differ only in case, spacing
  or invisible characters. The letters i, ı, I and İ count as one. That goes for older records'
  slip numbers and accounts too.
- **A holding period** runs from a purchase's settlement to the qualifying day. Days after that
  don't count. A sale takes the shares that settled first, of those that had been bought by then.
- **A trade that settles on its market's usual day** follows a correction of its date or of its
  company's country, even if that day was typed in. Any other settlement date stays. So a wrong
  country that's then put right can move a typed date, and nothing says so.
- **A split** comes before its day's trades, and also applies to trades that haven't yet settled.
  A fraction of a share that's left over is dropped.
- **A slip for more shares than were held** is claimed only for those that were. After a sale of
  shares that weren't there, that company's later slips wait until its trades are corrected.
  A sale that merely settles before its purchase holds up the slips whose qualifying day or
  holding period falls in between. Each is held up whole, even if some of its shares were there all
  along.
- **The treaty** is that of the residence on the day of payment. A deadline includes its last day.
  Odd cents go to the tax office.
- **A filed claim** is dated the day that it's marked, is kept as it was then, and locks its slips
  and companies. Later slips start a new claim for that country. Withdrawing it frees its payments.
- **A claim is in its country's currency.** Only the overview converts, at fixed guide rates.
- **The spreadsheet** doesn't protect every slip number or account, so one such as MAR25 may be read
  as a date.

## Other limits

- **A correct filing can be flagged** if another account's filing that cut it short is withdrawn,
  and that slip was entered after its own. The flag goes when that slip is filed again.
- **A slip that earns nothing uses up no shares,** so another account's slip may be claimed on older
  shares that weren't in its account.
- **A duplicate can block another account's slip,** as one with no account does for all that follow.
- **A draft's screen and Slips don't show a slip's cautions,** such as a suspiciously high tax. They
  are on its page, and the first is among the overview's concerns.
- **A payment long after its qualifying day isn't queried,** so a mistyped year can revive an expired
  slip.
- **What you add to the example stays part of it.** Your dividends join its invented ones in a claim,
  the printout doesn't say so, and **Start my own** erases them too.
- **Removing a company asks no question,** and takes its trades and slips. Undo lasts ten seconds,
  and only for the latest removal.
- **A backup can bring back a filing that you've withdrawn,** without saying so. Its payments are
  then no longer offered.

## The rules that it keeps

Each rule in the table is proved for every input, as far as its second column says. The files are in
site/src. Three limits apply to many of them:

- **The page only knows the records that it has.** No proof says that they get saved. If the browser
  has no room for a filing, its payments are offered again after a reload. That every screen says so
  until then, and that a filing takes little more room than its slips, are only tested.
- **A claim's figures are proved while it's a draft.** Once it's filed they stay as they were sent,
  even if you then correct the trades. That it's then flagged is only tested.
- **Which spellings count as the same** company name, slip number or account is only tested.

| Proved | Where the proof stops | Files |
|-|-|-|
| **No payment is claimed twice,** in one claim or in two, whether drafted or filed. One company's slips are one payment exactly when they share a number, or share either date and don't name two different accounts. A company can't be saved under another's name. | A dividend that's entered again under another company name counts as another payment. So does one with a new number and another account, or a new number and new dates. It can then be claimed a second time, and is only warned of if its amounts match and it was paid within seven days. Filings that come from older records or a backup may repeat a payment in two spellings. | claims, register, slips, slip_numbers, accounts, changes |
| **A drafted slip is warned of** exactly when another that's drafted or filed to its country has the same gross and tax, and was paid within seven days of it. The warning names the first such slip, and changes no claim. | Where it's shown, its words, and the company, accounts and reference that it gives are only tested. | lookalikes |
| **No refund is more than the tax withheld,** or leaves a country less than its treaty rate. It's exactly the eligible shares' part of the excess, rounded down, at the rate between the company's country and the residence on the day of payment. | The rates, holding periods and time limits are taken from the tables in treaties.stet. Tests compare those with a second copy. | assessment, review, claims |
| **Eligible shares never exceed the settled holding** on the qualifying day. A slip gets the shares that had been held long enough, up to its own number. If it names an account, the other accounts' filed and earlier drafted slips of that day get theirs first. The holding and each share's age follow from the trades and splits, taken by date, with a day's splits first and its sales last. | The shares are counted over all accounts, so nothing says that the old ones were in this slip's account. Working out a trade's usual settlement day is only tested. | history, assessment, review, claims |
| **Several accounts never claim a share twice for one qualifying day.** A draft never takes a company's drafted and filed shares for that day past those that had been held long enough. Nor does it take those of slips that were paid on one day past the settled holding. | Slips that share neither date each get the whole holding. Older filings may already be past it. | claims, shared_holding |
| **A split changes the count without restarting the holding period.** The shares of any age split by the same ratio, rounded down. The settled holding was at least the eligible shares on each day of the holding period. | For the days before a split, that last sentence is only tested. | lots, history, assessment |
| **A slip is claimed exactly when it should be:** it has been paid, its deadline hasn't passed, the records give it a refund, and no filed or earlier slip is for the same payment, or has its company and payment date but another qualifying day. It's then in its country's one draft. A deadline is the day that the country's time limit gives. If a slip is set aside, the reason is true. | An earlier slip blocks it even if that one isn't claimed. Which of several true reasons is given, its wording, and which trade is blamed when the trades don't add up are only tested. | review, claims, treaties, verdict |
| **Filing records just the claim that it's given,** and succeeds exactly when that's still a draft and the claimant's details are complete. Withdrawing frees just the filing that it's given, and is refused if that has gone. Saving a slip, a trade or a residence loses no other entry. Removing an entry removes no other, except that a company takes its own trades and slips. A refused change changes nothing. | What counts as complete, and that the page passes the claim or the entry that it showed, are only tested. So are editing your details, and Undo. | changes, register |
| **A claim's schedule has each line's figures and account,** and the other slips' whole count on a line that's short of its slip. Its refunds add up to the claim's. The day to send it by is its earliest deadline. | The company's name, the rows' order, and turning the rows into the printout and the spreadsheet are only tested. | schedule, claims |
| **No edit or removal of an entry changes a filing,** or the slips and companies that it locks. That's proved of every form and button that edits or removes one. | Filing, withdrawing, replacing the records and Undo are the only other ways to change the records, and have their own rules. | changes, state, app |
| **Opening a backup never forgets a filing.** It replaces the records exactly when it has each of their filings, as it was sent. Starting over or loading the example forgets a filing only after a yes to a question about it. | The words of the question and of a refusal are only tested. So is that Undo forgets no filings but those that a backup brought. | changes, app |
| **An import adds all of its new entries, or none,** after those that are there, and changes no entry or filing. It succeeds exactly when the records haven't changed since the preview. Its Undo gives those records back, and succeeds exactly when they're as the import left them. | That the preview shows just those entries and waits for a yes is only tested. So is that the new entries have ids of their own, and are what the forms would have made. | changes |
| **An import adds just the rows that have no match in the records.** Of the trades that match each other, the records end up with as many as they had or as the rows have, whichever is more. A split or a dividend is added once if nothing matches it, and otherwise not at all. So the same rows add nothing a second time. | A match may be a different trade, such as the same purchase in a second account's statement. Reading the file, finding each row's company, and comparing with all of the records are only tested, so importing a whole file twice is too. So are which of several matching rows is added, their order, and which rows are said to differ. | matching |
| **The page gets a yes first** whenever it files a claim, withdraws one, or replaces the records by a backup, the example or nothing. | What the question says is only tested. Claims about a page are experimental in Stet. | app |

**Checked at run time.** Saved records and backups are checked each time that they're read, and
refused if they have an entry that contradicts another, a refund that's more than its tax, a payment
that's filed twice, two filings with one number, or a filing whose slip has changed or whose company
has gone or changed country. A filed line's figures aren't worked out again. So that older records
open, that check compares filed slip numbers letter for letter, and tells accounts apart by an İ.

**Only tested.** No proof says that the page never panics. Nor does one cover today's date, or
anything on the screen: the forms, verdicts, overview, charts, printout, spreadsheet, an import's
preview, Undo, downloads and use from two tabs. The page tests compare what's shown with figures
that were worked out by hand. Three plain models check the rules on generated input:
share_model.tests follows a holding share by share, customer_model.tests follows a customer through
duplicates, accounts, warnings, moves, deadlines, filings and withdrawals, and import_model.tests
types in each statement's new rows and expects the same records and claims as its import gives.

## Stet's parts

It uses the look, data_table for every table, dialog, toasts, tabs, tooltips, uploads, icons, and
combobox to find a company. Its forms keep a plain select, which suits some dozens of companies. It
leaves out menus, since a row has only two buttons. It leaves out extra/undo, since a history of
every change would let Undo take back a filing unnoticed. There's no part for charts, so those are
written here.
