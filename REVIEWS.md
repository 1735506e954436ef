# Reviews

## 2027-01-09, at 80221de
Three bugs were found. None lost data, gave a wrong share or parentage result, or showed one breeder another's application.

### Bugs, worst first
**1. Choosing a parent falsely warns that typing may have been lost, on every application.**
- Input: as a breeder, open Apply for a calf. Type "pamp" in Sire and choose Pampero, and then "auro" in Dam and choose Aurora. Fill in the rest and send it. The mouse and Enter do the same, and so does choosing a new sire in a registrar's correction form.
- Right answer: no warning, since the parent was chosen and nothing was lost.
- What it did: each choice brought up "This page has changed, and your text may not have been saved. You had typed: “pamp”". The warnings stay after the save, over the saved application and the screens after it, until each is dismissed or the page is reloaded. Each further application adds two. At 390 × 800, the first two cover the navigation bar, and four cover "Send to the registrar", so it can't be pressed. The first two were also seen on the built server in Chromium.

**2. A book of about a quarter of a million animals can't be listed, and a larger one takes no more applications.**
- Input: on the built server, enter 24,020 founders with ordinary short names, and have 240 breeders get calves admitted, 30,000 at a time.
- Right answer: the first 25 rows, or the picker's 20 animals. A national breed's book can be this large, no animal ever leaves it, and neither README.md nor NOTES.md limits its size.
- What it did: each call below got 507, "this needs more than a request's memory limit of 268435456 bytes: ask for less at a time". The server held under 500 MB, on a machine with 24 GB.

| Call | Worked with | Failed with |
|-|-|-|
| The book's list (`book/list`). Later, a search for one ear tag failed too | 234,020 animals | 264,020 |
| A registrar's Admitted tray, sorted by calf (`desk/list`) | 234,020 | 264,020 |
| The form's dam picker (`book/suggest`), before any typing | 324,020 | 354,020 |
| The sire picker, with a whole ear tag typed, so no sire can be chosen | 354,020 | 384,020 |
| Previewing a correction to the share of a cow with 15 calves or so | 354,020 | 384,020 |

**3. A registrar is stopped twice for one change.**
- Input: Rita opens Ana's waiting application, types a reason and presses Admit. While the confirmation is open, Ana changes the calf's name. Rita confirms, and is rightly told that it has changed. She reads the new details, waits a minute, presses Admit and confirms.
- Right answer: the calf is admitted. NOTES.md stops a decision only until she has been told, and nothing has changed since.
- What it did: it said again, "That didn't go through, because this has changed since you saw it". The third try admitted the calf.

### For the owner to decide
README.md or NOTES.md allows each of these. Each was tried, and could hurt someone.
- **A registrar can admit their own calf through a second account.** Rita joined as rita+farm@example.com, applied, and admitted the calf as rita@example.com, with no flag. The rules go by accounts, and anyone may join.
- **A registrar alone can make their own admitted calf purebred.** Rita corrected its dam from 3/4 to 1, and it went from 7/8 to Purebred. Its page says that she did so, but not that she is its breeder.
- **Leaving a screen and coming back forgets what was read there.** Rita opened an application and followed the link to its sire, while Ana changed its ear tag and lab report. Rita pressed Back and admitted it with no warning, and an admission can't be undone. Likewise, Ana began a change, withdrew the application elsewhere, reloaded the form and sent it. That undid the withdrawal, which the form never mentions.
- **One mailbox is enough to flood the queue.** 80 accounts, from x+0@example.com on, each sent 2,000 applications with the longest names. That took seven minutes, and the registrar's first screen then got 507. It still loaded at 60 accounts.
- **Mending a mistake that a parent and its calf share can need a false entry.** A bull was entered as 180/182 for 180/184. One of his calves has his 180, and another was entered with the same wrong 182. Neither he nor that calf could be corrected first. It went through once the calf had been given a false 180, which stays on its record.
- **The same calf can be sent in twice with no flag,** under a new ear tag and another dam that fits, though its name, birth date, markers and lab report are those of a calf in the book.
- **A correction that's too large passes its preview, and can't be saved.** With 28,000 descendants that had the longest names, Save said "a change can write at most 67108864 bytes (max_change_bytes)…". Nothing changed.

### What else was tried, and held
- On the built server: 269 and 270 days, a birth today and tomorrow in Argentina, a line of 125 generations, 3,000 corrections of one animal, and a restart. Reasons with stray carriage returns, lone dots and 1,000 four-byte letters all reached a mail relay whole.
- Shares were compared with Python's fractions, and were exact up to 9,004 digits. A calf of two such parents couldn't be admitted, since the server wouldn't read their shares back. That took 1,024 founders with unrelated 20-digit fractions, so it isn't counted as a bug.
- In scenes: two registrars correcting one field, a stale preview, a double press, lost replies, a restart while applying, a change after a withdrawal, refusal or admission, two tabs applying at once, two people on one browser, and two parents with one name. Also odd marker values, addresses and searches, paging a bull's calves, and inviting someone who has an account or a higher role.
- The waiting calves' code was read against the ticket, and looked at on a phone.
