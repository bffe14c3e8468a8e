# Dividend Tax Reclaim

A web page that works out how much foreign tax was withheld from your dividends beyond the treaty
rate, and writes one refund claim for each country. The six countries and their treaties are
invented. It's written in Stet, whose pages are experimental.

It opens on an example customer. Change anything, or press **Start my own**, and then:

1. Under **You**, say where you've lived.
2. Under **Shares**, enter purchases, sales and splits. A chart shows the holding that they make.
3. Under **Slips**, enter each payment slip. Open one to see its checks and its working.
4. Under **Claims**, print each claim or download its schedule, and mark it as filed once it's sent.

The records stay in your browser, and **You** can save or open a backup.

    stet run --watch    # serves the page, and needs Node 22.15 or later
    stet test           # some of the tests need Chromium
    stet prove
    stet release        # writes site/dist, for a host that answers unknown paths with index.html

## Where the brief was silent

- **Two slips are one payment** if they have the same company, and the same slip number, qualifying
  day or payment date. The filed one counts, or else the first entered. So a special dividend that's
  paid with an ordinary one, or one dividend paid into two accounts, has to be entered as one total.
- **A holding period** runs from a purchase's settlement to the qualifying day. Days after that
  don't count. A sale takes the shares that settled first, of those that had been bought by then.
- **A split** comes before its day's trades, and also applies to trades that haven't yet settled.
  A fraction of a share that's left over is dropped.
- **A slip for more shares than were held** is claimed only for those that were. After a sale of
  shares that weren't there, that company's later slips wait until its trades are corrected.
- **The treaty** is that of the residence on the day of payment. A deadline includes its last day.
  Odd cents go to the tax office.
- **A filed claim** is dated the day that it's marked, is kept as it was then, and locks its slips
  and companies. Later slips start a new claim for that country. Withdrawing it frees its payments.
- **A claim is in its country's currency.** Only the overview converts, at fixed guide rates.

## The rules that it keeps

The proofs cover every input, for calls that return.

| Proved | Only tested | Where |
|-|-|-|
| **No payment is claimed twice,** in one claim or in two, whether drafted or filed. | Which slips count as one payment, and that a company can't be entered twice under one name. | claims, register |
| **No refund is more than the tax withheld,** or leaves a country less than its treaty rate. It's exactly the eligible shares' part of the excess, rounded down. | That the rate is for the residence on the day of payment. | assessment |
| **Eligible shares never exceed the settled holding** on the qualifying day, as a separate plain count of the trades and splits gives it. They're from lots that were held long enough. | The order of one day's events, and when a history counts as broken. | claims, history |
| **A split changes the count without restarting the holding period.** Each lot keeps its date, and its part of the holding to within a share. Only a purchase starts a period. | The lots that a whole history of mixed events leaves, which are compared with a share-by-share model. | lots, history |
| **A country has at most one draft claim,** with no payment that's past its deadline or not yet made. Every slip is reviewed, and each one that the review passes is in its country's claim. | The deadlines' dates, and that the review turns down no slip that it should pass. | claims, review |

Those files are in site/src. Everything on the screen is only tested: the forms, totals, charts,
printout, spreadsheet, Undo, backups and use from two tabs. The page tests compare what's shown
with figures that were worked out by hand.

The page only knows the filings in its own records. Starting over or opening an older backup
forgets them, and it warns of that first. If trades or residences are corrected after a filing, the
filed copy stays as it was sent, and says that it no longer agrees.

## Stet's parts

It uses the look, data_table for every table, dialog, toasts, tabs, tooltips, uploads and icons.
It leaves out combobox and menus, since its lists are short enough for a plain select and a row has
only two buttons. It leaves out extra/undo, since a history of every change would let Undo take back
a filing unnoticed. There's no part for charts, so those are written here.
