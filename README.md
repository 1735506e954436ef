# Herd Book

A cattle breed register. Breeders apply to enter calves, naming the parents and giving the DNA results at six markers. The app checks the parentage as they type, works out the calf's exact share of the breed and draws its family tree. A registrar then admits or refuses it with a reason, which is mailed to the breeder. NOTES.md has the rules and the open questions.

## Starting it

    ADMIN_EMAIL=you@example.com ADMIN_PASSWORD='a long password' stet run --watch

That needs Node 22.15 or later. Open http://127.0.0.1:8081, sign in as the admin, and enter a bull and a cow as founders. Then create an account in another browser to apply as a breeder, since nobody decides on their own application. `stet run` prints the mail, which has the code to join.

Anyone can join as a breeder, unless share/joining.stet says otherwise. Registrars can invite and disable breeders. Admins give out roles, and can demote or disable each other.

## What's proved
`stet prove` shows these for every input, and for every change that the server can save. It takes the store and Stet's other libraries at their word.
- The parentage check passes just when, at every marker, one of the calf's values can be the sire's and the other the dam's.
- Every calf in the book passes that check, has exactly the average of its parents' shares, and has a bull and a cow born before it as its parents. That stays true when a founder is corrected.
- The average is purebred only if both parents are.
- The checks at admission find no fault with a calf that fits its parents, unless its ear tag is found in the book. Finding the tag, and that the admission then goes through, are only tested.
- Only a registrar writes in the book. No animal leaves it, and an admitted calf is there as it was applied for and never changes.
- Only its breeder makes, changes or withdraws an application, and never once it's admitted.
- Only a registrar decides, only on a waiting application, and never on their own.
- An application's history is only added to, in the name of whoever acts.
- An application can only be opened for its breeder or a registrar. That nothing about it leaks in another way, as through a count or a refusal, is only tested.

The rules about applications share one small table with the code, which gives each step's status. That table is only tested.

## What's only tested
`stet test` runs the real server and page together, with several people, lost replies, races and crashes.
- All that the screens show, including the family tree, the percentages, the searches and the suggested parents.
- Reading a founder's share, and that fractions are in their lowest terms.
- That a decision has a reason, and is refused if the application or a parent has changed since it was read.
- That ear tags are unique, that no birth is in the future, and which of a founder's details are fixed by its first calf.
- Signing in, giving out roles, and mail.

Searches read the whole book. With 20,000 animals, one took about 20 ms when measured by hand.

## Reading the code
- share/ has the parentage check and the arithmetic, which the page and the server both run.
- src/ is the server. Start with state.stet, rules.stet and access.stet.
- site/src/ is the page, which starts in app.stet.

The page uses Stet's look, data tables, combobox, tabs, dialogs and toasts. The family tree is drawn by hand. extra/tree_view is an outline that folds, where breeders expect a bracket that prints, and extra/zoomable isn't needed, since the tree rearranges itself on a phone. The People screen is still the starter's list.

## Putting it online
Stet's pages are experimental, and `stet doc KNOWN.pages` lists their known bugs.

For a hosting service, run `stet release --verify --target x86_64-linux-gnu` and then `stet deploy docker`, which adds a Dockerfile and out/backup. Ship everything in out/, and give it these settings. `stet doc DEPLOY BACKUPS` has the rest.
- HOST=0.0.0.0 serves other machines, and PORT is 8080 by default. HOSTS lists the names that people call it by, separated by commas, such as notes.example.com or a router's nas.lan or nas.fritz.box. The server refuses any other, apart from an address or a local name such as localhost.
- STET_BEHIND_PROXY=https says that a proxy in front of it handles TLS. With no proxy, as on a local network, set it to `none`. Passwords and cookies then travel unencrypted.
- DATA is the folder that it saves in, which has to be on a disk that lasts. After the first start, set DATA_THERE=1, so that it won't start empty if that disk is missing. Back it up with `out/backup --from FOLDER --to NEW_FOLDER`, and never with cp.
- ADMIN_EMAIL and ADMIN_PASSWORD add an admin. Use an address that's yours, since its mail can reset the password. If no admin can sign in, a new address adds another.
- SMTP is the mail relay's HOST:PORT, and SMTP_LOGIN is user:password@HOST if it needs a login. MAIL_FROM is the sender's address, and SITE_URL is where a mail's links lead.
