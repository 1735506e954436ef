# Herd Book

Herd Book is a web app that keeps the register of a cattle breed. A breeder applies to enter a calf, naming its parents and giving its DNA results at six markers. The app checks the parentage, works out the calf's exact share of the breed and draws its family tree. A registrar then admits or refuses the calf with a reason, which is mailed to the breeder.

Registrars also enter the founding animals, correct mistakes in the book, and invite or disable breeders. Admins are registrars who give out roles, and they can demote or disable each other. NOTES.md has the rules in full.

## Try it
You need Stet, and Node 22.15 or later. Run this in the project's folder:

    ADMIN_EMAIL=you@example.com ADMIN_PASSWORD='a long password' stet run --watch

The example enters two founders and then admits their calf, using these values.

| Field | The bull | The cow | Their calf |
|-|-|-|-|
| Name | Pampero | Aurora | Lucero |
| Ear tag | LM 101 | LM 87 | LM 204 |
| Estancia | La Martina | La Martina | La Martina |
| Sex | Bull | Cow | Bull |
| Born | 2 September 2018 | 15 August 2019 | 10 September 2021 |
| Share of the breed | 1 | 3/4 | |
| Lab report number | Report LM 101 | Report LM 87 | Report LM 204 |
| BM1824 | 180 and 182 | 182 and 188 | 180 and 188 |
| BM2113 | 133 and 135 | 125 and 139 | 125 and 133 |
| ETH10 | 217 and 219 | 217 and 221 | 217 and 217 |
| ETH225 | 148 and 150 | 140 and 146 | 140 and 150 |
| INRA23 | 206 and 208 | 208 and 214 | 206 and 214 |
| TGLA227 | 89 and 91 | 81 and 93 | 91 and 93 |

1. Open http://127.0.0.1:8081, and sign in as `you@example.com` with `a long password`.
2. Press **Enter a founder**, type the bull's values and press **Enter in the book**. Do the same for the cow. They become HB 0001 and HB 0002.
3. Nobody decides on their own application, so open the same address in a private window, and press **Create an account**. Give the email `ana@example.com`, the name `Ana` and the password `another long password`, and press **Join**. Type the code that the terminal prints, and press **Join** again.
4. As Ana, press **Apply for a calf** and type the calf's values. Type `Pampero` under Sire and `Aurora` under Dam, and choose each from its list. The form says "Parentage passes at all 6 markers." Press **Send to the registrar**.
5. In the first window, open **Applications** and then **Lucero**. Give the reason `The report is in order.`, press **Admit**, and confirm with **Admit the calf**.

Lucero is now HB 0003. His share of the breed is 7/8, or 87.5%, which is the average of 1 and 3/4.

## What's proved
`stet prove` shows that these hold for every input.

**Parentage and shares**
- The check passes just when, at every marker, one of the calf's values can be the sire's and the other the dam's.
- A calf's share is exactly the average of its parents' shares. A founder's is the fraction from 0 to 1 that was typed, with up to 20 digits above and below the line.
- A share is written as "Purebred" or as 100% just when it's exactly 1.

**Every change that the server saves,** even by code that's added later
- Every calf in the book passes the check, has the average of its parents' shares, and has an older bull and cow as its parents. No change leaves a parent newly under 270 days older than its calf.
- Only a registrar writes in the book. No animal leaves it, no two have the same ear tag, and a calf enters it as it was applied for.
- Every change to an animal goes on its record, with who made it and when. It has a reason, unless a share only followed a correction in the same save. Nobody corrects a calf that they applied for.
- Only its breeder makes, changes or withdraws an application, and never once it's admitted.
- Only a registrar decides, only on someone else's waiting application, and always with a reason.
- Records and applications' histories are only ever added to.

**Today's calls**
- Applying, changing, withdrawing, admitting, refusing, entering a founder and correcting an animal are each refused just when a rule says so. Otherwise each saves what was asked for.
- A decision isn't saved if the application or either parent differs from the version that the page sent back. The same goes for an animal that's corrected, and for an account that's given a role, enabled or disabled. That the page sends the version which the person saw is only tested.
- Each waiting calf on an animal's page names that animal as a parent, and fails at the same markers as on its application. That none is left out is only tested.
- Nothing that a breeder is told by the calls in src/privacy.stet depends on anyone else's application, except that an admitted calf is in the book. Those are all the calls by which a breeder can read the app's tables today. The proof doesn't cover timing, mail or the log.
- Once the book is by invitation only, every request to join is refused.

The proofs take Stet's libraries at their word, including who is signed in. Most are about calls that return, so it's only tested that a valid call doesn't panic. In data that another release saved, the server checks that calves fit their parents and that ear tags differ, and trusts the rest.

## What's only tested
`stet test` runs the real server and page together, with several people, lost replies, races, crashes and power cuts. It compares long runs of random steps with a plain register, in src/model.tests. These are tested and not proved:
- The screens show the right things, including the family tree, the searches, the flags, the failing markers and each refusal's words.
- A registrar is stopped once for each change to an application, and nobody is falsely warned of lost typing.
- A correction is saved whole or not at all, and gives its descendants the shares in its preview.
- New names and reasons have only readable characters, and no birth is later than today in Argentina.
- Visitors are turned away, only the right people invite others or give out roles, and no breeder learns another's address.
- Mail goes to the right people, and a book that an earlier release saved still opens.

`stet test --scripts` also tries the built server with 32,000 waiting applications, and with a bull who has 5,000 descendants. Two scripts take several minutes each, so they're run by hand: slow/large_book.py grows books of 500,000 animals, and slow/invitation_only.py runs every proof and test by invitation only. The scripts need Python 3.9 or later, and a few tests need Chromium.

## Limits
- The app can't tell invented results from real ones, so the registrar has to compare them with the lab's report. Nothing flags sixteen twins, the same calf under another dam, or markers made up from the book.
- Registrars are trusted. One can take a colleague's name, raise their own calf's share by correcting its parent, or admit a calf that they applied for from a second account.
- A breeder who reloads a change form and sends it undoes their own withdrawal, with no warning.
- A family has to fit after each correction. So a mistake that a parent and its calf share may take several corrections, or even a false one in between.
- A save can write at most 64 MiB, and a correction that's too large still passes its preview. With the longest names, 19,000 descendants were saved and 28,000 were refused (`stet doc SERVER-DEFAULTS`).
- A breeder can have 2,000 applications that aren't admitted, and one with 100 steps in its history can't be changed again.
- Searches and sorts read the whole book. With 500,000 animals, they took under a second in the book and up to 2.5 s in a registrar's tray, and the server held about 750 MB.
- An animal's page lists all its calves and corrections, which has only been tried with 20,000 calves and 3,000 corrections.
- After an outage, mail can arrive out of order, and it's dropped after 72 hours.
- An admin whose address has an ñ in its domain can't sign in from Chromium.

## Putting it online
Stet's pages are experimental, and `stet doc KNOWN.pages` lists their known bugs.

For a hosting service, run `stet release --verify --target x86_64-linux-gnu` and then `stet deploy docker`, which adds a Dockerfile and out/backup. Ship everything in out/, and give it these settings. `stet doc DEPLOY BACKUPS` has the rest.
- HOST=0.0.0.0 serves other machines, and PORT is 8080 by default. HOSTS lists the names that people call it by, separated by commas, such as notes.example.com or a router's nas.lan or nas.fritz.box. The server refuses any other, apart from an address or a local name such as localhost.
- STET_BEHIND_PROXY=https says that a proxy in front of it handles TLS. With no proxy, as on a local network, set it to `none`. Passwords and cookies then travel unencrypted.
- DATA is the folder that it saves in, which has to be on a disk that lasts. After the first start, set DATA_THERE=1, so that it won't start empty if that disk is missing. Back it up with `out/backup --from FOLDER --to NEW_FOLDER`, and never with cp.
- ADMIN_EMAIL and ADMIN_PASSWORD add an admin. Use an address that's yours, since its mail can reset the password. If no admin can sign in, a new address adds another.
- SMTP is the mail relay's HOST:PORT, and SMTP_LOGIN is user:password@HOST if it needs a login. MAIL_FROM is the sender's address, and SITE_URL is where a mail's links lead.

Take a backup before you upgrade. A release that asks no reason for a correction won't start on data in which one has been saved with a reason. One that doesn't record corrections won't start on any that's recorded, or once an account has been invited, given a role, enabled or disabled.

## By invitation only
Anyone can join as a breeder, with any number of accounts, and enough junk applications would stop the registrars' queue from loading. So close the book if you already know all your breeders, or as soon as strangers start joining.

Set `anyone_may_join` to false in share/joining.stet, change nothing else, and release again as above. Registrars then invite each breeder from the People screen, which mails them a link. Those who have already joined stay, until they're disabled.

## Reading the code
- share/ has the parentage check and the arithmetic, which both the page and the server run.
- src/ is the server. Start with state.stet, rules.stet and access.stet. Each mutation's claims are at its top.
- site/src/ is the page, which starts in app.stet.

The page uses Stet's look, data tables, combobox, tabs, dialogs and toasts. The family tree is drawn by hand, since extra/tree_view is an outline where breeders expect a bracket that prints. It rearranges itself on a phone, so it doesn't need extra/zoomable. The People screen is still the starter's list.
