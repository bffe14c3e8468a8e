# Reviews

## January 9, 2027, at a2b02d3

I tried the built page in Chromium. Unless it says otherwise, a case starts from the example, where
Halden Alpine Rail's holding is 900 shares and Aldmark's draft is 1,272.00 ALK. Its slips are
Halden's, qualify on December 1, 2026, and are paid on December 10.

These showed nothing wrong:

- 4,046 generated slips, against a model written from the README. They had accounts, duplicates,
  splits, late settlements, a move, dates around the deadlines, and billions of shares. All 974
  filed lines agreed to the share and the cent.
- Statements with each kind of line ending, other encodings, quotes, repeated rows and a second
  heading. Numbers typed in five locales. Printing to A4, with long names and six pages.
- Double clicks, two tabs editing and filing one claim, Undo, starting over, and a backup that's
  whole or cut short.
- 4,800 slips in one claim. Opening and filing it took 18 seconds, and other steps under three.

### Bugs, worst first

**1. A long-time saver's filing can't be saved, so its payments are offered again.**

- Input: start over, fill in the details, and live in Brevia since 2000. Import one statement of
  3,480 rows, for Fjellund companies C1 to C6. Each has a purchase of 1 share every Monday for 520
  weeks from 2017-01-02. Each has a dividend for 200 shares in every month of 2022 to 2026, which
  qualifies on the 15th and is paid on the 20th, with its own slip number. C1's have 100 gross and
  28 withheld, C2's twice that, and so on. Mark Fjellund's claim as filed, and reload.
- Right: the claim stays filed, and there's no draft. SPEC.md says that no payment is claimed twice.
  The statement is within the README's limit, and its records take under a tenth of the browser's
  storage.
- Seen: the claim is stamped FJE-2027-001, with the notice "Your changes couldn't be saved on this
  device." After the reload there's no filing, and all 360 payments, 28,980.00 FJK, are drafted
  again with no warning. A name and a residence that were entered after the filing are lost too. A
  backup made before the reload has the filing, and is 6 MB where the records had been 0.5 MB.
  Opening it gives the same notice, and the next reload loses the filing again.

**2. A slip number with a dotless ı, typed again with other spacing, is claimed twice.**

- Input: enter slip "sıra 1" for 900 shares, with 900 gross and 315 withheld, and file Aldmark's
  claim. Enter "sıra1" with the same figures, qualifying on December 15 and paid on December 24.
- Right: it's a Duplicate, as it is with "sira 1" and "sira1". The README says that numbers which
  differ only in spacing are the same, and that slips with the same number are one payment.
- Seen: SIRA 1 is Filed, SIRA1 is Ready, and Aldmark has a new draft of 180.00 ALK, with no warning.
- Company names have a like fault. Import a purchase of 100 shares and its dividend under "Yapı
  Bank", and then the same rows under "YAPI BANK". The names differ only in case, but they become
  two companies, and the dividend is drafted twice. That one is warned of.

**3. A correct filing is flagged when another filing is withdrawn.**

- Input: enter S-1, in account "South 2", for 600 shares, with 600 gross and a mistyped 21 withheld.
  Enter N-1, in "North 1", for 600 shares, with 600 gross and 210 withheld. File Aldmark's claim.
  Correct S-1 to 210 withheld, and file its claim of 60.00 ALK, for the 300 shares that are left.
  Withdraw the first claim.
- Right: ALD-2027-002 isn't flagged. The README flags a filing after a correction of the trades or
  residences, or when the slip that cut it short is no longer claimed. N-1 is back in the draft, for
  the same 600 shares.
- Seen: it says "No longer agrees with your records", and its page says to ask the tax office how to
  correct it. The flag goes when the draft is filed.

### For the owner to decide

The README allows each of these, or is silent. I saw each one, and it could cost a customer.

**Too much can be claimed:**

1. **Should two accounts' slips with one payment date share the holding?** Enter N-1 in "North 1" and
   N-2 in "North-1", each for 900 shares and 900 gross, but with N-2 qualifying on December 2. With
   315.00 and 315.01 withheld, both are Ready, for 360.01 ALK on 900 shares, and there's no warning
   of a repeat. Before there were accounts, the payment date made N-2 a Duplicate.
2. **Should a slip that earns nothing still use up its shares?** A company has 400 old shares and 200
   bought 11 days before the qualifying day. North's slip is for 400, and South's, entered last, is
   for 200. South's is "Held too briefly". But if North's tax was already at the treaty rate, South's
   is Ready and passes every check, and the customer declares that its shares were held for 45 days.
3. **Are the other ways to claim twice acceptable?** A filed slip that's entered again with another
   number and other dates, paid eight days later, is drafted with no warning. So is a filed dividend
   that's imported again after starting over. A statement that's imported again after its company
   was renamed is drafted twice, with a warning.
4. **Should an import point out a purchase that comes again in parts?** 100 shares, and then 60 and 40
   on the same day in a second statement, make 200. That doubled the refund on a slip for 200.

**Too little can be claimed:**

5. **Should the same purchase in two accounts' statements be two purchases?** Each statement has 100
   shares bought on one day, a dividend for 100, and its own `account`. The second purchase is
   "already here", so the second slip is "Shares not held", and half of the refund is missing.
6. **Should a row with too many cells be refused even if the extra ones are blank?** Under a heading
   that ends in `gross,withheld,account`, as the ticket's does, a row that ends in `2880,1,008.00,`
   is imported with 1.00 withheld, in account "008.00". Likewise `1,200` shares are bought as 1, and
   a file that's cut short inside its last amount gives 31 withheld for 315.
7. **Should a duplicate block another account's slip?** Enter N-1 in "North 1", then a slip with no
   account, then S-1 in "South 2". S-1 is a Duplicate of the middle one, which isn't claimed either.
   Its page does say so.
8. **How is a special dividend claimed once the ordinary one of its day is filed?** It's a Duplicate,
   and the filed slip is locked, so the two can't be entered as one total as the README advises.

**The tax office may misread the schedule:**

9. **Should it give the other slips' whole count?** With 900 held and two accounts' slips for 600, the
   second line prints "300 of 600, 900 held, 300 claimed on other slips". The line above it claims
   600, and the slip's page says "other accounts' slips claim 600". The spreadsheet gives no reason.

## January 9, 2027, a second review, at cb5b82a

I tried the built page in Chromium, where the first review hadn't looked. The code is the same, so
its three bugs and nine questions stand. Cases start from the example, with Halden's slips as above.

These showed nothing wrong:

- Killing the browser half a second after a filing. Storage that's blocked, or cut short. A tab that
  was frozen, or left and reached again by Back, while another filed. A slip changed by another tab
  while its form was open.
- Time zones from -11 to +14 hours, and Thai, Persian and Arabic browsers. Dates typed key by key or
  left half done, and a name typed through an input method.
- 23 odd texts, such as formulas, control characters and letters whose capitals are longer. Each was
  a company, a slip number and an account, through an import, a filing, the spreadsheet and a backup.
- The largest counts, ratios and amounts, and the years 1900 and 2199. One company with 4,700 trades
  and 216 slips, where no step took over four seconds.
- The filters and search under Slips, the company finder, the pages of trades, a phone's width, and
  printing a 35-character slip number.
- 4,550 random steps in two tabs. Nothing panicked, and after each of 13 rounds both tabs and a
  reload showed the same overview.

### Bugs

I found one, and it only reaches records from an early version.

**1. In older records, two slip numbers that differ only in spacing are both claimed.**

- Input: in the page as it was at 537ea9c, enter slip "N 1" for 900 shares, with 900 gross and 315
  withheld. Enter "N1" with the same figures, qualifying on December 15 and paid on December 24.
  Save a backup, and open it in today's page. Changing "N2" to "N1" in a new backup does the same.
- Right: N1 is a Duplicate, and Aldmark's draft is 1,452.00 ALK, as it is when they're typed today.
  The README says that such numbers are the same, and that their slips are one payment. It makes an
  exception for older records' company names, but none for their slip numbers.
- Seen: both are Ready, with no warning, and the claim is filed for 1,632.00 ALK. If N1's form is
  first opened and saved with no change, it becomes a Duplicate.

### For the owner to decide

The README allows each of these, or is silent. I saw each one.

**Work can be lost:**

1. **Should the page still call the records an example once they hold the customer's own?** Import
   a statement of your own without pressing **Start my own**. Its dividend joins Marit Osgood's
   invented ones in one claim, at the rates of her residences, and the printout doesn't say that
   it's an example. Every screen still offers **Start my own**, which asks "Clear the example?" and
   "replaces everything", your entries too. Undo goes at the first letter of your name.
2. **Is ten seconds of Undo enough for removing a company?** One click takes its trades and slips,
   with no question. Remove Halden and then Corbel, and only Corbel can be brought back.
3. **Should a backup say that it brings back a withdrawn filing?** File Aldmark's claim, save a
   backup, withdraw the claim, and open the backup. The question names no filing, but ALD-2027-001
   is filed again. Its 1,272.00 ALK is no longer offered, and no deadline is shown under Claims.

**Too much can be claimed:**

4. **Should the preview name the columns that it ignores?** Import 100 Aldmark shares that were
   bought on 2026-10-13 and settled on 2026-10-20, and their slip of 1,000 gross and 350 withheld.
   Under the heading `settled`, it earns nothing. Under `settlement date`, the form's own words, it
   earns 200.00 ALK, on shares held for 42 of the 45 days. Likewise a column headed `Custody account`
   is dropped, which makes the second account's slip a Duplicate.
5. **Should a draft's screen show its slips' cautions?** A slip with 900 gross and a mistyped 900
   withheld is Ready, for 765.00 ALK where 180.00 is due. Its own page says to check the amounts.
   But Slips and the draft's screen say nothing, and on the overview it's the sixth concern, which
   is hidden.
6. **Should a payment long after its qualifying day be queried?** Mistype the year in which the
   expired DV-201 was paid, as 2025 for 2024. It's Ready for 198.00 CVN, and passes every check.
7. **Should an import point out the same split on the next day?** Two statements may date it
   differently. With 100 old shares, a 2 for 1 on 2025-01-06 and 200 recent shares, a slip for 400
   earns 40.00 ALK. Import the split again as 2025-01-07, and it's Ready for 80.00. Only the slip's
   check of the holding hints at it.

**Too little can be claimed:**

8. **Should a typed settlement date outlast a wrong choice of country?** An Aldmark purchase of
   2026-10-15 settled on the 16th. Change its company to Corvane and back, and it settles on the
   19th. Its slip goes from Ready to "Held too briefly", and nothing says that the date moved.
