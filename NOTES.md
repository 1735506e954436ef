# Notes

## Rules that must always hold
### Who may see and do what
- A visitor sees nothing but the forms to sign in and join. Anyone may join, as a breeder, unless the book is released by invitation only. Then no stranger can.
- A breeder reads the whole herd book, with every animal's markers, applies to enter calves, and sees only their own applications. No count, list or refusal tells them of another's, and an admitted calf's note, history and reason stay private.
- A breeder never learns anyone else's email address.
- A registrar also sees every application. Only a registrar writes in the book, by entering a founder, admitting a calf or correcting an animal.
- Nobody corrects a calf that they applied for, though its share follows their correction of its ancestor.
- An admin is a registrar who also gives out roles.

### The herd book
- At every marker of every calf in the book, one of its values can come from its sire and the other from its dam. This and the next two rules hold at every moment, even after a crash.
- A calf's share of the breed is exactly the average of its parents' shares. It's never rounded or typed, so a correction works out every descendant's afresh in the same save.
- A calf's sire is a bull in the book and its dam is a cow in the book, and both were born before it. So no animal is its own ancestor.
- A parent is at least 270 days older than its calf, or else the application, admission or correction is refused, naming that parent. A shorter gap that's already in the book may stay while that parent and both birth dates do.
- A calf gets into the book only when its application is admitted, and exactly as it was applied for. Until then it isn't counted among its parents' calves, and never stops a correction.
- No animal leaves the book, so not even a mistaken admission can be undone. It keeps its number, and a founder stays a founder and a calf a calf.
- The book says who entered each animal and when, and that never changes.
- Every change to any animal, even a share that only followed, is on its record, with who made it, when, and the old and new values. That record is only ever added to.
- Every new correction has a reason, which everyone who is signed in can read. A refused correction changes nothing.
- No two animals in the book have the same ear tag. Tags are compared and searched without their spaces, hyphens or case.
- With 500,000 animals of ordinary names, the book's list, its searches, the trays, the parents' pickers and a correction's preview all answer, in every order, with no setting changed.
- A book that an earlier release saved still opens, with every animal, application and account as it was. Its corrections show without a reason.

### Applications
- Only its own breeder can make, change or withdraw an application.
- Only a registrar admits or refuses an application, only while it's waiting, never their own, and always with a reason.
- An admitted application never changes. On its screen and in lists, it keeps the details, parents, parentage check and share that it was admitted with.
- An application's history says who did what and when, and is only ever added to.
- Every waiting calf on an animal's page is waiting, names that animal as a parent, and has the same parentage result as on its own application.

### Screens that are out of date
- A decision is stopped, and the registrar is told, if the application or a parent has changed since they opened it. They're stopped once, and not again unless something more changes. Within one tab, a breeder's change stops them even if they left the application waiting and came back, by Back or by any link, but a parent that's corrected while they're away doesn't. They start afresh after a reload, in another tab, or if they open it again after deciding on it or after seeing it only while it wasn't waiting.
- A breeder's change never undoes a withdrawal or a refusal that came after they opened the form, until they've been told.
- A correction isn't saved if the animal has changed since the form opened, even if that was undone, or if it would give any animal another share than the preview worked out. The registrar is told. A descendant that's only renamed meanwhile doesn't stop it.
- An account isn't given a role, enabled or disabled if it has had any of those since the screen showed it, even if that was undone. Whoever pressed the button is told. Inviting someone again counts as giving a role.
- Nobody is told that their typing may be lost when it wasn't. Typing that is lost is shown to them.

## Other rules that a user would notice
### What can be entered
- Every animal is tested at the same six of ISAG's cattle markers: BM1824, BM2113, ETH10, ETH225, INRA23 and TGLA227. Each needs both its values, which are whole numbers from 1 to 999.
- A birth can't be before 1900, or later than today in Argentina.
- A reason, an animal's or a person's name, an estancia and a lab report must each hold a letter or a digit of some script, and the blank fillers U+115F, U+1160, U+3164 and U+FFA0 don't count. None may hold a control character, or one from U+202A–U+202E or U+2066–U+2069, except that a reason may hold tabs, line feeds and carriage returns. The field says what's wrong.
- Only new text is checked in that way. Text that's already saved doesn't stop anyone signing in or an application being decided, and a form that leaves it as it is isn't refused for it.

### Applying and deciding
- Any bull and cow in the book may be named as parents, whoever owns them, since semen and embryos are sold.
- A parent's picker offers up to 20 animals, of any age. First come those whose whole ear tag, number or name was typed, in that order, and then the newest that match.
- An application whose markers don't fit can be sent, but can't be admitted. It lists up to six animals that would fit in one parent's place, and are old enough.
- An application that isn't admitted is checked against the book as it is now, so a correction can change its result. If it can't be admitted, it tells the registrars and its breeder why, and can still be refused, withdrawn or changed.
- Changing an application puts it at the back of the queue. One that was refused or withdrawn can be sent back in the same way, even as another calf.
- A breeder can have only one waiting or refused application for an ear tag. Two breeders can each have one, and the first to be admitted takes the tag.
- Refused and withdrawn applications count toward a breeder's 2,000 that aren't admitted. One with 100 steps in its history can still be decided or withdrawn.
- There's no least share for admission, so the registrar decides.
- An application is flagged, but can still be admitted, if a parent was under 18 months old, or if the dam has a calf in the book with the same markers or born within 9 months. Births a day apart count as twins. A reused lab report isn't flagged, since one covers many calves.
- It's also flagged if its own breeder entered a parent as a founder, or ever corrected a parent's sex, birth date, markers, sire, dam or share, or changed its share by correcting an ancestor, even if that was undone. The flag names the parent and says which.
- An admitted application no longer shows its flags. Its family tree is as it was on admission, except that an ancestor keeps any new name, ear tag or estancia that it was given before corrections had reasons. Once the calf has any line on its record, the application says that it has changed and links to it, on its screen and in lists.

### Correcting
- A correction can change an animal's name, ear tag, sex, birth date, estancia, lab report and markers, a founder's share, and a calf's sire and dam. There's no limit on how many corrections an animal has.
- If the animal wouldn't fit its parents, or a calf wouldn't fit it, the refusal says why for up to 20 animals, starting with the corrected one and then by number, and counts the rest. Each is named or counted once.
- The preview shows each changed detail, how many descendants' shares will change, and the old and new shares of the 20 with the lowest numbers.
- A save that changes nothing adds no line and mails nobody. 6/8 for 3/4 is no change, but swapping a marker's two values is one.

### What the screens show
- The screens are in English, and a long name wraps, even if it has no spaces.
- Animals are numbered in the order that they enter the book.
- A percentage is cut at three decimals, and never rounded up.
- A search uses only its first 1,000 bytes.
- The family tree goes back to the great-grandparents, and each ancestor links to its own.
- An animal's page shows everyone all its corrections, oldest first, apart from any that were made before the book recorded them. A share that followed has one line, which links to the corrected animal. Other animals go by their current names there.
- An animal's page counts the waiting calves that name it as sire or dam, and lists the first 20 in the queue's order. A registrar sees everyone's, and a breeder sees their own, under the heading "Your calves waiting for a decision". With none, the section is left out, and it's never printed.
- Each of those rows gives the calf's name, which links to its application, its ear tag, birth date, other parent and breeder, and any markers that fail. A calf that passes there may still be kept out by something else, such as a taken ear tag.
- People can change their names, and the book and each history show the current one. Names needn't be unique, so an application shows a registrar its breeder's email address beside the name.

### Mail
- A breeder is mailed each decision, unless their account is disabled.
- So is each correction that changes any of their admitted calves, even if they made it. That one mail gives the corrected animal, the reason, and what changed in up to 20 of their calves, starting with the corrected one and then by number, and counts the rest.
