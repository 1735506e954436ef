# Notes

## Open questions about the spec
- **Should a form be refused for old text that it leaves as it is?** It isn't, since "text already saved stays". So a breeder can send back an old application whose calf has an invisible name, and a registrar can correct a founder's share without touching its name.
- **Should an animal's corrections be limited?** They aren't, since only registrars make them. Its page shows them all, so a registrar who scripted tens of thousands would make that page too large to use.

## Rules that must always hold
### Who may see and do what
- A visitor sees nothing but the forms to sign in and join. Anyone may join, and whoever does is a breeder.
- A book that's released by invitation only keeps every other rule, and no stranger can join it.
- A breeder reads the whole herd book, with every animal's markers, applies to enter calves, and sees only their own applications. No count, list or refusal tells them of another's, and an admitted calf's note, history and reason stay private.
- A breeder never learns anyone else's email address.
- A registrar also enters founding animals, sees every application, and admits or refuses them.
- A registrar can correct any animal but a calf that they applied for. That calf's share still follows their correction of its ancestor.
- An admin is a registrar who also gives out roles.
- An account isn't given a role, enabled or disabled if it has had any of those since the screen showed it, even if that was undone. Whoever pressed the button is told. Inviting someone again counts as giving a role.

### Forms
- Nobody is told that their typing may be lost when it wasn't. Typing that is lost is shown to them.

### The herd book
- At every marker of every calf in the book, one of its values can come from its sire and the other from its dam. This and the next two rules hold at every moment, even after a crash.
- A calf's share of the breed is exactly the average of its parents' shares. It's never rounded or typed, so a correction works out every descendant's afresh in the same save.
- A calf's sire is a bull in the book and its dam is a cow in the book, and both were born before it. So no animal is its own ancestor.
- No admission or correction leaves a parent under 270 days older than its calf. A shorter gap that's already in the book may stay while that parent and both birth dates do.
- Only a registrar writes in the book.
- A calf gets into the book only when its application is admitted, and exactly as it was applied for.
- No animal leaves the book, so not even a mistaken admission can be undone. It keeps its number, and a founder stays a founder and a calf a calf.
- The book says who entered each animal and when, and that never changes.
- Every change to any animal, even a share that only followed, is on its record, with who made it, when, and the old and new values. That record is only ever added to.
- Every new correction has a reason, which everyone who is signed in can read. A refused correction changes nothing.
- A correction isn't saved if the animal has changed since the form opened, even if that was undone, or if it would give any animal another share than the preview worked out. The registrar is told.
- No two animals in the book have the same ear tag.
- With 500,000 animals of ordinary names, the book's list, its searches, the trays, the parents' pickers and a correction's preview all answer, in every order, with no setting changed.
- A book that an earlier release saved still opens, with every animal, application and account as it was. Its corrections show without a reason.

### Applications
- Only its own breeder can make, change or withdraw an application.
- A change never undoes a withdrawal or a refusal that came after the breeder opened the form, until they've been told.
- An admitted application never changes. On its screen and in lists, it keeps the details, parents, parentage check and share that it was admitted with.
- Only a registrar admits or refuses an application, only while it's waiting, and never their own.
- Every decision has a reason, whether it admits or refuses.
- A registrar never decides on an application that has changed since they opened it, until they've been told. Once told, they aren't stopped again unless something more changes.
- Within one tab, that holds for its breeder's changes even if the registrar left it waiting and came back, by Back or by any link.
- An application's history says who did what and when, and is only ever added to.
- Every waiting calf on an animal's page is waiting, names that animal as a parent, and has the same parentage result as on its own application.
- A waiting calf is never counted among the calves in the book, and never stops a correction.

## Other rules that a user would notice
- The screens are in English.
- Ear tags are compared and searched without their spaces, hyphens or case.
- A parent's picker offers up to 20 animals. First come those whose whole ear tag, number or name was typed, in that order, and then the newest that match.
- A search uses only its first 1,000 bytes.
- A reason, an animal's or a person's name, an estancia and a lab report must each hold a letter or a digit of some script. The blank fillers U+115F, U+1160, U+3164 and U+FFA0 don't count.
- None of those may hold a control character, or one from U+202A–U+202E or U+2066–U+2069, except that a reason may hold tabs, line feeds and carriage returns. The field says what's wrong.
- Text that was saved before those two rules stays. It doesn't stop anyone signing in or an application being decided, and a form that changes something else can leave it as it is.
- Every animal is tested at the same six of ISAG's cattle markers: BM1824, BM2113, ETH10, ETH225, INRA23 and TGLA227. A result that lacks one can't be entered.
- A marker's value is a whole number from 1 to 999.
- A founder's share is any fraction from 0 to 1. A percentage is cut at three decimals and never rounded up, so only a purebred shows 100%.
- A birth can't be before 1900, or later than today in Argentina.
- Animals are numbered in the order that they enter the book.
- A correction can change an animal's name, ear tag, sex, birth date, estancia, lab report and markers, a founder's share, and a calf's sire and dam. The usual rules for each apply, and its reason follows the rules for a decision's.
- A correction is refused if the animal wouldn't fit its parents, or a calf wouldn't fit it. The refusal says why for up to 20 animals, starting with the corrected one and then by number, and counts the rest. Each is named or counted once.
- Before it's saved, a correction shows each changed detail, how many descendants' shares will change, and the old and new shares of the 20 with the lowest numbers. A descendant that's only renamed meanwhile doesn't stop the save.
- An animal's page shows everyone its corrections, oldest first, apart from any that were made before the book recorded them. A share that followed has one line, which links to the corrected animal. Other animals go by their current names there.
- An animal's page counts the waiting calves that name it as sire or dam, and lists the first 20 in the queue's order. A registrar sees everyone's. A breeder sees and counts only their own, under the heading "Your calves waiting for a decision". With none, the section is left out, and it's never printed.
- Each of those rows gives the calf's name, which links to its application, its ear tag, birth date, other parent and breeder, and any markers that fail against the book as it is now. A calf that passes there may still be kept out by something else, such as a taken ear tag.
- A save that changes nothing adds no line and mails nobody. 6/8 for 3/4 is no change, but swapping a marker's two values is one.
- Any bull and cow in the book may be named as parents, whoever owns them, since semen and embryos are sold.
- There's no least share for admission, so the registrar decides.
- The app can't tell invented results from real ones, so an application names its lab report, for the registrar to compare.
- An application whose markers don't fit can be sent, but can't be admitted. It lists up to six animals that would fit in one parent's place, and are old enough.
- An application can't be sent or changed with a parent that's under 270 days older than the calf. The refusal names that parent.
- An application that isn't admitted is checked against the book as it is now, so a correction can change its result. If it can't be admitted, it tells the registrars and its breeder why, and can still be refused, withdrawn or corrected.
- A breeder can have only one waiting or refused application for an ear tag. Two breeders can each have one, and the first to be admitted takes the tag.
- A breeder can have up to 2,000 applications that aren't admitted, counting refused and withdrawn ones, which can be changed to another calf.
- An application with 100 steps in its history can't be changed again. It can still be decided or withdrawn.
- A registrar starts afresh on an application after a reload, in another tab, or if they open it again after deciding on it or after seeing it only while it wasn't waiting. A parent that's corrected while they're on another screen doesn't stop them.
- Changing an application puts it at the back of the queue. One that was refused or withdrawn can be sent back in the same way.
- An application is flagged, but can still be admitted, if a parent was under 18 months old, or if the dam has a calf in the book with the same markers or born within 9 months. Births a day apart count as twins. A reused lab report isn't flagged, since one covers many calves, and nor is the same animal under another dam.
- It's also flagged if its own breeder entered a parent as a founder, or ever corrected a parent's sex, birth date, markers, sire, dam or share, or changed its share by correcting an ancestor, even if that was undone. The flag names the parent and says which. Entering a founder or correcting an animal needs no second registrar.
- An admitted application no longer shows its flags. Its family tree is as it was on admission too, except that an ancestor keeps any new name, ear tag or estancia that it was given before corrections had reasons.
- Once an admitted calf has any line on its record, its application says that it has changed and links to it, on its screen and in lists.
- A long name wraps, even if it has no spaces.
- The family tree goes back to the great-grandparents, and each ancestor links to its own.
- A breeder is mailed each decision, unless their account is disabled.
- So is each correction that changes any of their admitted calves, even if they made it. That one mail gives the corrected animal, the reason, and what changed in up to 20 of their calves, starting with the corrected one and then by number, and counts the rest.
- People can change their names, and the book and each history show the current one. Names needn't be unique, so an application shows a registrar its breeder's email address beside the name.
