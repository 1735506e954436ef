# Herd Book

A cattle breed register. Breeders apply to enter calves, naming the parents and giving the DNA results at six markers. The app checks the parentage as they type, works out the calf's exact share of the breed and draws its family tree. A registrar then admits or refuses it with a reason, which is mailed to the breeder. NOTES.md has the rules and the open questions.

If a breeder changes a waiting application after a registrar has opened it, the registrar's first Admit or Refuse is stopped, and they're told why. That's so even if they've been to other screens in that tab meanwhile. A reload or another tab starts afresh, with no warning.

A registrar can correct any animal from its page, with a reason and after a preview, and its descendants' shares follow. One animal is corrected at a time, and its family has to fit after each save. So a mistake that was made in both a parent and its calf may take several corrections, and can't be mended if no order of them fits at every step.

An animal's page also lists its calves that are waiting for a decision, with the markers at which each fails. A registrar sees everyone's there, and a breeder sees their own.

## Starting it

    ADMIN_EMAIL=you@example.com ADMIN_PASSWORD='a long password' stet run --watch

That needs Node 22.15 or later. Open http://127.0.0.1:8081, sign in as the admin, and enter a bull and a cow as founders. Then create an account in another browser to apply as a breeder, since nobody decides on their own application. `stet run` prints the mail, which has the code to join.

Anyone can join as a breeder. Registrars can invite and disable breeders. Admins give out roles, and can demote or disable each other.

Make it by invitation only if you already know all your breeders, or as soon as strangers start joining or sending junk. Each account can have 2,000 applications that aren't admitted, and one mailbox can have any number of accounts. The queue still loaded when 80 of them had sent 160,000, but enough would stop it, and it's only emptied one refusal at a time. Set `anyone_may_join` to false in share/joining.stet, change nothing else, and release again as in "Putting it online". Registrars then invite each breeder from the People screen, which mails them a link. Those who have already joined stay, until they're disabled.

## What's proved
`stet prove` shows these for every input.

**The check and the arithmetic**
- The parentage check passes just when, at every marker, one of the calf's values can be the sire's and the other the dam's. Which markers it names as failing is only tested.
- A calf's share is exactly the average of its parents', and is 1 only if both of theirs are.
- A founder's share is the fraction that was typed. Any fraction from 0 to 1 is accepted, with up to 20 digits above and below the line.
- A share is written as "Purebred" or as 100% just when it's exactly 1. The digits of other percentages are only tested.
- The check, and reading, averaging and writing a share as a percentage, never panic, short of running out of stack or memory.

**Every change that the server can save,** even by a mutation that's added later
- Every calf in the book passes the check, has the average of its parents' shares, and has a bull and a cow born before it as its parents. So no animal is its own ancestor.
- A parent is at least 270 days older than its calf. A shorter gap that was already in the book may stay, until that parent or either birth date is changed.
- No two animals have the same ear tag, ignoring spaces, hyphens and case.
- Only a registrar writes in the book. No animal leaves it, a calf enters it as it was applied for, and a founder stays a founder and a calf a calf.
- The book names whoever entered each animal, and when.
- Every change to an animal adds one line to its record, with who made it, when, and the true old and new details. Nothing else adds a line, and none is ever changed or removed. Showing them is only tested.
- Each new line gives a reason, unless it only changes a calf's share. Then it names an animal that was corrected in the same save. That the reason is the one that was typed, and that the named animal is the calf's ancestor, are only tested.
- Nobody changes a calf that they applied for, except by its share following from its parents'.
- Only its breeder makes, changes or withdraws an application, and never once it's admitted.
- Only a registrar decides, only on a waiting application, never on their own, and always with a reason.
- An application's history is only added to, with the name and time of whoever acts. It begins with applying, and only a step that says "changed" alters the calf.
- A breeder who has 2,000 applications that aren't admitted can't make another. Counting them is only tested.
- An application with 100 steps in its history can't be changed again.
- Only a registrar can set someone else's name.
- Every new name, estancia, lab report and reason passes the check for readable text. Which characters that check accepts is only tested, though on every character.

**Each of today's mutations**
- Applying, changing, withdrawing, admitting, refusing, entering a founder and correcting an animal are each refused just when a rule in NOTES.md says so, or when what the caller saw is out of date. Otherwise each saves what was asked for, and changes no other application, and no other animal but for the shares that follow a correction. What a refusal says is only tested.
- Nothing is admitted or refused if the application or either parent differs from the version that was seen.
- A correction isn't saved if the animal has changed since the version that was seen, or if its new details aren't those in the preview. That its descendants get the shares in the preview is only tested.
- An account isn't given a role, enabled or disabled if it has had any of those since the version that was seen. That it then gets the change that was asked for, and who may ask, are only tested.
- Once the book is set to invitation only, every request to join is refused. That a stranger has no other way in, and who may invite, are only tested.
- When an application's markers don't fit, the other possible parents that it lists are all at least 270 days older than the calf. The form's pickers offer animals of any age.

**An animal's waiting calves**
- Each calf that's listed is waiting, names that animal as its sire or dam, and fails at the same markers as on its own application. A breeder's list has only their own. That none is left out, their order and count, and the rest of each row are only tested.

**What a breeder can learn**
- An application can only be opened for its breeder or a registrar, and the same goes for looking up its breeder's email address. That no other reply gives a breeder anyone's address is only tested.
- No reply or refusal that a breeder gets depends on anyone else's application, except that an admitted calf is in the book, which everyone reads. This covers the calls listed in src/privacy.stet, which today are all those by which a breeder can read the app's tables.

### Where the proofs stop
- They take the store and Stet's other libraries at their word, including who is signed in and with what role.
- They go by accounts, and not by people. A registrar who applies from a second account can admit and correct that calf.
- The server compares a version of the application, animal or account with what's saved. That this is really the version that the person saw when the screen opened, or was since warned of, is only tested. A tab remembers the version of a waiting application that a registrar leaves undecided. Any other screen starts afresh when it's left and opened again, and so does every screen after a reload or in another tab.
- Most are about calls that return. That a valid call to the server doesn't panic is only tested, and so is working out today's date in Argentina. The server's limits on size can also refuse a valid call, such as a very large correction.
- The store's rules are about changes. When a release starts on rows that another saved, it checks that each calf fits its parents and that no ear tag is used twice, and takes the rest on trust.
- The privacy proof doesn't cover timing, mail or the log. A new export is only covered once it's added to src/privacy.stet, though the tests find it by themselves.

## What's only tested
`stet test` runs the real server and page together, with several people, lost replies, races and crashes.
- Long runs of drawn steps by two breeders and two registrars, with power cuts. Every answer, and the trays, histories, previews, corrections, shares, flags on a breeder, waiting calves and family trees, are compared with a plain register in src/model.tests.
- That a registrar is stopped once for each change and never otherwise, over drawn runs of leaving, coming back and reloading.
- That choosing a parent, or sending a form, never warns of lost typing, and that a reason which is lost is shown.
- All that the screens show, including the family tree, the searches, the suggested parents and the flags.
- That an admitted application shows its parents, check, share and tree as they were. Those are read back from the animals' records.
- That a correction is saved whole or not at all, through a crash or a power cut, and who is mailed what about it. test/large_family.py corrects a bull with 5,000 descendants on the built server, and kills it during further saves. Power cuts are simulated, on a family of eight.
- That the longest names fit on the screens, at 390 and 1,280 pixels wide, and that an animal's waiting calves aren't printed. Those tests need Chromium.
- That a book from before the rules on 270 days and readable text opens unchanged, and its waiting applications can be decided. test/old_book is such a book, and test/corrected_book adds corrections from before they had reasons.
- That fractions are in their lowest terms, and the limits on a marker's value and a birth date.
- That the whole server sends a breeder the same bytes whatever another's applications, refusals, notes and histories are, and that a reason is mailed only to its breeder.
- That a registrar can still list, decide and open a parent's page with 32,000 of the largest applications waiting. test/crowded.py tries that on the built server. The scripts need Python 3.9 or later.
- That a large book can be listed, searched and corrected. slow/large_book.py grows one of 500,000 founders on the built server, and one of 500,000 animals that are nearly all admitted calves. That takes about ten minutes, so `stet test` only checks the memory that each call needs for 10,000.
- That the book can be released by invitation only. slow/invitation_only.py does that in a copy, runs every proof and test there, and tries the release. It takes several minutes, so `stet test` leaves it out.
- That a visitor is turned away, and signing in, giving out roles, and mail. So is that an open screen gets no more of others' applications once its registrar is demoted.

A test run has two kinds of note under "Not tested". The access test can't judge `desk/next_to_decide`, which never gives a breeder anything, and two_worlds doesn't try every input of `book/suggest`. The privacy proof covers both, as far as applications go.

The largest book that was tried had 500,000 animals with ordinary names, and no setting was changed. Its list opened in 0.02 s, and any other order, a search or a parent's picker took up to 0.7 s. With that many admitted calves, a registrar's tray took 0.4 to 1.4 s, and up to 2.3 s to search. The server held about 750 MB, and started in under 5 s. Searching and sorting read the whole book, so they slow down as it grows.

An animal's page lists all its calves, which has only been tried with 20,000. It has all its corrections too, and with 3,000 that had the longest names and reasons it was 14 MB and took the server 60 ms. Listing a bull's waiting calves took under 1 ms for a registrar with 32,000 of them, and 4 ms for a breeder with 2,000 of their own.

Correcting a share took 0.15 s with 5,000 descendants, and 1.3 s with 55,000. Other saves wait meanwhile. The store writes at most 64 MiB in one save, so where every name, estancia and lab report was at its longest, 19,000 descendants were saved and 28,000 were refused, with nothing changed. `max_change_bytes` and a request's `memory` raise that (`stet doc SERVER-DEFAULTS`).

## Reading the code
- share/ has the parentage check and the arithmetic, which the page and the server both run, and the rule on readable text.
- src/ is the server. Start with state.stet, rules.stet and access.stet. Each mutation's claims are at its top, and privacy.stet and plan_proofs.stet are only proofs. A correction goes from corrections.stet to plans.stet, which uses family.stet and descent.stet.
- site/src/ is the page, which starts in app.stet.

The page uses Stet's look, data tables, combobox, tabs, dialogs and toasts. The family tree is drawn by hand. extra/tree_view is an outline that folds, where breeders expect a bracket that prints, and extra/zoomable isn't needed, since the tree rearranges itself on a phone. The People screen is still the starter's list.

## Putting it online
Stet's pages are experimental, and `stet doc KNOWN.pages` lists their known bugs.

For a hosting service, run `stet release --verify --target x86_64-linux-gnu` and then `stet deploy docker`, which adds a Dockerfile and out/backup. Ship everything in out/, and give it these settings. `stet doc DEPLOY BACKUPS` has the rest.
- HOST=0.0.0.0 serves other machines, and PORT is 8080 by default. HOSTS lists the names that people call it by, separated by commas, such as notes.example.com or a router's nas.lan or nas.fritz.box. The server refuses any other, apart from an address or a local name such as localhost.
- STET_BEHIND_PROXY=https says that a proxy in front of it handles TLS. With no proxy, as on a local network, set it to `none`. Passwords and cookies then travel unencrypted.
- DATA is the folder that it saves in, which has to be on a disk that lasts. After the first start, set DATA_THERE=1, so that it won't start empty if that disk is missing. Back it up with `out/backup --from FOLDER --to NEW_FOLDER`, and never with cp.
- ADMIN_EMAIL and ADMIN_PASSWORD add an admin. Use an address that's yours, since its mail can reset the password. If no admin can sign in, a new address adds another.
- SMTP is the mail relay's HOST:PORT, and SMTP_LOGIN is user:password@HOST if it needs a login. MAIL_FROM is the sender's address, and SITE_URL is where a mail's links lead.

Take a backup before you upgrade. A release that asks no reason for a correction won't start on data in which one has been saved with a reason. One that doesn't record corrections won't start on any that's recorded, or once an account has been invited, given a role, enabled or disabled.
