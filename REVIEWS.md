# Reviews

## 2027-01-09, at 80221de
Three bugs were found. None lost data, gave a wrong share or parentage result, or showed one breeder another's application.

### Bugs, worst first
**1. Choosing a parent falsely warns that typing may have been lost, on every application.**
- Input: as a breeder, open Apply for a calf. Type "pamp" in Sire and choose Pampero, and then "auro" in Dam and choose Aurora. Fill in the rest and send it. The mouse and Enter do the same, and so does choosing a new sire in a registrar's correction form.
- Right answer: no warning, since the parent was chosen and nothing was lost.
- What it did: each choice brought up "This page has changed, and your text may not have been saved. You had typed: “pamp”". The warnings stay after the save, over the saved application and the screens after it, until each is dismissed or the page is reloaded. Each further application adds two. At 390 × 800, the first two cover the navigation bar, and four cover "Send to the registrar", so it can't be pressed. The first two were also seen on the built server in Chromium.

**2. A book of about a quarter of a million animals can't be listed, and a larger one takes no more applications.**
- Input: on the built server, enter 24,020 founders with ordinary short names, and have 240 breeders get calves admitted, 30,000 at a time.
- Right answer: the first 25 rows, or the picker's 20 animals. A national breed's book can be this large, no animal ever leaves it, and neither README.md nor NOTES.md limits its size.
- What it did: each call below got 507, "this needs more than a request's memory limit of 268435456 bytes: ask for less at a time". The server held under 500 MB, on a machine with 24 GB.

| Call | Worked with | Failed with |
|-|-|-|
| The book's list (`book/list`). Later, a search for one ear tag failed too | 234,020 animals | 264,020 |
| A registrar's Admitted tray, sorted by calf (`desk/list`) | 234,020 | 264,020 |
| The form's dam picker (`book/suggest`), before any typing | 324,020 | 354,020 |
| The sire picker, with a whole ear tag typed, so no sire can be chosen | 354,020 | 384,020 |
| Previewing a correction to the share of a cow with 15 calves or so | 354,020 | 384,020 |

**3. A registrar is stopped twice for one change.**
- Input: Rita opens Ana's waiting application, types a reason and presses Admit. While the confirmation is open, Ana changes the calf's name. Rita confirms, and is rightly told that it has changed. She reads the new details, waits a minute, presses Admit and confirms.
- Right answer: the calf is admitted. NOTES.md stops a decision only until she has been told, and nothing has changed since.
- What it did: it said again, "That didn't go through, because this has changed since you saw it". The third try admitted the calf.

### For the owner to decide
README.md or NOTES.md allows each of these. Each was tried, and could hurt someone.
- **A registrar can admit their own calf through a second account.** Rita joined as rita+farm@example.com, applied, and admitted the calf as rita@example.com, with no flag. The rules go by accounts, and anyone may join.
- **A registrar alone can make their own admitted calf purebred.** Rita corrected its dam from 3/4 to 1, and it went from 7/8 to Purebred. Its page says that she did so, but not that she is its breeder.
- **Leaving a screen and coming back forgets what was read there.** Rita opened an application and followed the link to its sire, while Ana changed its ear tag and lab report. Rita pressed Back and admitted it with no warning, and an admission can't be undone. Likewise, Ana began a change, withdrew the application elsewhere, reloaded the form and sent it. That undid the withdrawal, which the form never mentions.
- **One mailbox is enough to flood the queue.** 80 accounts, from x+0@example.com on, each sent 2,000 applications with the longest names. That took seven minutes, and the registrar's first screen then got 507. It still loaded at 60 accounts.
- **Mending a mistake that a parent and its calf share can need a false entry.** A bull was entered as 180/182 for 180/184. One of his calves has his 180, and another was entered with the same wrong 182. Neither he nor that calf could be corrected first. It went through once the calf had been given a false 180, which stays on its record.
- **The same calf can be sent in twice with no flag,** under a new ear tag and another dam that fits, though its name, birth date, markers and lab report are those of a calf in the book.
- **A correction that's too large passes its preview, and can't be saved.** With 28,000 descendants that had the longest names, Save said "a change can write at most 67108864 bytes (max_change_bytes)…". Nothing changed.

### What else was tried, and held
- On the built server: 269 and 270 days, a birth today and tomorrow in Argentina, a line of 125 generations, 3,000 corrections of one animal, and a restart. Reasons with stray carriage returns, lone dots and 1,000 four-byte letters all reached a mail relay whole.
- Shares were compared with Python's fractions, and were exact up to 9,004 digits. A calf of two such parents couldn't be admitted, since the server wouldn't read their shares back. That took 1,024 founders with unrelated 20-digit fractions, so it isn't counted as a bug.
- In scenes: two registrars correcting one field, a stale preview, a double press, lost replies, a restart while applying, a change after a withdrawal, refusal or admission, two tabs applying at once, two people on one browser, and two parents with one name. Also odd marker values, addresses and searches, paging a bull's calves, and inviting someone who has an account or a higher role.
- The waiting calves' code was read against the ticket, and looked at on a phone.

## 2027-01-09, a second review, at a9d958a
This looked where the first didn't: README.md's steps for putting it online, accounts, failing mail, and real typing and printing. Two more bugs were found. Neither lost data, gave a wrong share or parentage result, or showed one breeder another's application. The code hasn't changed since the first review, so its three bugs are still open.

### Bugs, worst first
**1. The book can't be released by invitation only, which is README.md's one remedy for junk.**
- Input: in a fresh clone, follow README.md. Set `anyone_may_join` to false in share/joining.stet, change nothing else, and run `stet release --verify --target x86_64-linux-gnu`.
- Right answer: a release in which strangers can't join. README.md tells the owner to do just this "as soon as strangers start joining or sending junk". With the setting left true, the same command made a release.
- What it did: "The release wasn't built." Each check below failed with that setting, so `--no-tests` doesn't get round it, and the gate would be red too. The server from `stet build` did work: it turned a stranger away, and let an invited breeder in.

| Command | What it said |
|-|-|
| `stet release --verify …`, and `stet test` | The test at src/wording.tests:56 fails: `Nothing on the page matches "Create an account"`. In `stet test`, the other 195 passed |
| `stet release --no-tests`, and `stet prove --thorough` | The claim at src/rules.stet:164, "every new name and reason can be read", isn't proved for `join` |
| test/crowded.py and test/large_family.py | `account/join got 403`, "You need an invitation to join." |

**2. An admin whose address has an ñ in its domain can't sign in from Chromium.**
- Input: start the built server on a new folder with `ADMIN_EMAIL=rita@cabaña.com.ar`. Argentina's domains may have an ñ. In Chromium, sign in with that address and the right password, and then try "Forgot your password?".
- Right answer: she's signed in, since the server accepted that address and made her its admin.
- What it did: it said "Those details don't match an account." The other form said that a link was on its way if the address had an account, and none was sent. So the only admin can't get in from that browser, and nothing says why. Chromium sends the address as rita@xn--cabaa-rta.com.ar, and the same password worked when posted with the ñ. One person could also join under both spellings, and get two accounts.

### For the owner to decide
Nothing in README.md or NOTES.md clearly rules these out. Each was tried, and could hurt someone.
- **A breeder's last mail can say "refused" of a calf that's admitted.** Rita refused a calf while the relay was down for two minutes. Once it was back, Ana sent the calf again and Rita admitted it. The admission's mail came first, and then the refusal's, whose text doesn't say when it was decided.
- **A decision's mail is dropped if the relay is down for days.** In a scene, it arrived after an outage of 48 hours, and not after one of 90. The queue's default is to give up after 72. NOTES.md says only that each decision is mailed.
- **A registrar can sign a correction with a colleague's name.** Raul renamed himself "rita" and made Aurora a purebred. Her page said "rita corrected it", and even an admin was shown nothing there that told the two apart. Only an application's breeder is shown with an address.
- **A cow can have any number of twins.** Sixteen calves of Aurora's, all born on one day, were admitted one after another, and none was flagged.
- **A calf can be invented from the book alone.** Ana made one's markers from Pampero's and Aurora's, which every breeder can read, and gave Pampero's own lab report number. It passed with no flag, and was admitted.

### What else was tried, and held
- In Chromium, on the built server: an application typed with the keyboard, in a browser set to es-AR and Argentina's time. Also impossible dates, searching on a slow line, sorting by share, the "Changed since" link, Back after signing out, and printing a full tree and in dark mode.
- A bull's page with 20,000 calves, and the People screen with 5,000 accounts, each opened in about a second.
- The server refused to start on a journal that was cut short or missing, and on an empty folder with DATA_THERE=1. It opened a folder through a link.
- Mail reached addresses with an apostrophe, a plus sign or 190 characters. A recipient whom the relay refused didn't hold up another.
- In scenes, on accounts: joining while invited, deleting an invitation as it's accepted, double presses, and two admins demoting each other at once.
- In scenes, on decisions and corrections: Back with a confirmation open, and an application changing while the registrar's tab was hidden, offline or signed out. Also two registrars correcting different fields, a reload in the middle of a correction, the pickers offline, and random presses from nine screens.

Not tried: `stet deploy docker`, out/backup and the extra check that `--verify` makes, since this toolchain lacks their files.
