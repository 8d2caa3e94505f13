# Answer, Argue, Answer Again

A web app for a classroom. Students answer a question privately, talk it over with a classmate who disagrees, and answer again. The teacher sees how many moved from each option to each other one, and which misunderstandings persist from question to question.

    stet run --watch    # serves it at http://127.0.0.1:8081, and needs Node 22.15 or later
    stet test           # add --scripts to try the built server too
    stet prove

Create an account, with the code that `stet run` prints in place of a mail. Start a class, and write a question or copy the samples. Students create accounts too, and join with the class's code. **Projector view** runs a lesson without showing the room anything early. Groups that aren't sitting together can write to each other.

NOTES.md has the rules, and the decisions that the brief left open.

## What's proved, and what's tested
**Proved**
- The function that forms groups puts each student it's given in exactly one group of two or three, and makes none for someone alone. It leaves a group in agreement only if no group has two students who disagree with that group.
- Until a question closes, what the server makes of it for a student's screen doesn't depend on the correct answer, or on any classmate's answer other than through the groups.
- Answers and answer keys can be opened only by the store's rules and five functions in src/access.stet. Those give nothing unless the person owns the row, teaches the class, or is in the class and the question has closed. That they then pick the right rows is only tested.
- The function that counts answers gets each total and each move right, and counts as many moves as there are students who answered both times.
- Whatever is called, only a class's teacher changes the class or its questions. A question moves on a step at a time, and its wording is fixed once it's asked. Students answer only for themselves, while that round is open. Groups never change, and only their members write to them.

**Checked on every change,** which is refused if it fails
- The groups that are saved hold exactly the students who answered in the first round.
- A question has one correct option, which is fixed once it's asked, and each wrong one names a misunderstanding.
- A class has at most one question open, and what's deleted leaves nothing behind.

**Only tested**
- That no other grouping gives more students someone to disagree with, by trying every grouping of classes of up to nine.
- Gathering the saved answers for grouping and counting, and working out which misunderstandings persist.
- That no other route gives a student the answer, the totals or a draft, and that classes are kept apart.
- Everything that the page shows, and what happens with a stale screen, a race, a lost reply or a crash.
- A course of 20 questions with 151 students, on the built server. That script doesn't hold their pages open, so live updates haven't been tried at that size.

## Reading the code
- src/ is the server. Start with state.stet and question.stet for what's saved, rules.stet for how it may change, and access.stet for who may see it. grouping.stet, outcome.stet and persistence.stet do the reckoning.
- site/ is the page, which starts in site/src/app.stet. Both sides use share/.
- It uses Stet's tables, sortable list, combobox, menus, dialogs and toasts. A class's sections are links and not widgets/tabs, since each is a screen with its own address. The charts are drawn by hand, since there's no part for them.

## Accounts
Anyone can create an account, with a code that's mailed to them. A built server starts with no settings, but nobody can sign up until it has the mail settings below, or SMTP=log to print the mail.

An admin is optional. Admins give roles at /people, and can demote or disable each other. Staff can invite members and disable them. Neither can see into a class, but whoever runs the server can read all of its data.

## Putting it online
Stet's pages are experimental, and `stet doc KNOWN.pages` lists their known bugs.

After changing a saved type, run `stet accept`. For a hosting service, run `stet release --verify --target x86_64-linux-gnu` and then `stet deploy docker`, which adds a Dockerfile and out/backup. Ship everything in out/, and give it these settings. `stet doc DEPLOY BACKUPS` has the rest.
- HOST=0.0.0.0 serves other machines, and PORT is 8080 by default. HOSTS lists the names that people call it by, separated by commas, such as notes.example.com or a router's nas.lan or nas.fritz.box. The server refuses any other, apart from an address or a local name such as localhost.
- STET_BEHIND_PROXY=https says that a proxy in front of it handles TLS. With no proxy, as on a local network, set it to `none`. Passwords and cookies then travel unencrypted.
- DATA is the folder that it saves in, which has to be on a disk that lasts. After the first start, set DATA_THERE=1, so that it won't start empty if that disk is missing. Back it up with `out/backup --from FOLDER --to NEW_FOLDER`, and never with cp.
- ADMIN_EMAIL and ADMIN_PASSWORD add an admin. Use an address that's yours, since its mail can reset the password. If no admin can sign in, a new address adds another.
- SMTP is the mail relay's HOST:PORT, and SMTP_LOGIN is user:password@HOST if it needs a login. MAIL_FROM is the sender's address, and SITE_URL is where a mail's links lead.
