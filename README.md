# Answer, Argue, Answer Again

A web app for a classroom. Students answer a question privately, talk it over with a classmate who disagrees, and answer again. The teacher sees how many moved from each option to each other one, and which misunderstandings persist from question to question.

    stet run --watch    # serves it at http://127.0.0.1:8081, and needs Node 22.15 or later
    stet test           # add --scripts to try the built server too
    stet prove

Create an account, with the code that `stet run` prints in place of a mail. Start a class, and write a question or copy the samples. Students create accounts too, and join with the class's code. **Projector view** runs a lesson without showing the room anything early. Groups that aren't sitting together can write to each other.

To have students argue where they sit, add the room's tables under **Tables**. Students choose theirs on their own page, or the teacher seats them. She then closes each first round at tables or across the whole room, and her own screen shows how many would have someone to disagree with each way.

To see whether a question stuck, the teacher opens it once it has closed and presses **Ask again**. When that repeat closes, her page for it says how many of those who had ended right began right this time, and names the others.

NOTES.md has the rules, and the decisions that the brief left open.

## What's proved, and what's tested
The proofs are about what the server saves and sends. They leave out calls that panic, and take Stet's store at its word. These are only tested throughout:
- What the pages show, including results that a browser has kept from earlier.
- That a request which should succeed does, except for answering and changing a seat.
- That questions are numbered in the order that they're asked.
- That a screen is sent the right question, with its wording, its options and the student's own answers.

**Proved**
- **Groups.** Students are divided into pools by where they sit, as rule 9 in NOTES.md says. Each is put in exactly one group of two or three from their own pool, unless they answered alone. No other grouping of a pool gives more students someone to disagree with. Who is in each pool, and how many groups of each size it has, don't depend on what anyone chose. Looking up the seats beforehand, and shuffling, naming and saving the groups afterward, are only checked or tested, as below.
- **A student's group.** A student is sent a group's number just when they're in a saved group, and it's that group's. With it come the names of all their partners, and of nobody else. So do the table's name and whether to go there, as those were saved with the group.
- **Seats.** A change of seat is accepted just when it's from that student or their teacher, the student is in the class, and the table, if any, is one of the class's. It saves that seat and changes nothing else. Deleting a table unseats those who sat there, and nobody else.
- **Joining.** Joining a class takes its present code, and adds nobody but the person who asked. That codes are compared without case, spaces or hyphens is only tested.
- **Names.** A student who joins or is renamed gets a name that's alike to no other in the class, and nobody else's changes. Joining again changes nothing, and a rename changes nothing but that one name. Which name they get, and which names count as alike, are only tested.
- **Answering.** An answer is accepted just when it's from a student of the class, in the open round, for one of the options. That choice is saved, and no other answer changes.
- **Totals and moves.** Those that are sent to the teacher, a student or the projector count each saved answer to that question once, and nothing else. They come with the question's own correct option. Figures such as how many changed their mind, or went from wrong to right, count just the students who did so and answered both times. Percentages are rounded to the nearest whole number.
- **What persists.** The report has every misunderstanding that the class's questions name. It's drawn from all of the class's closed questions and no others, in the order of their numbers. It lists a student just when NOTES.md says that the misunderstanding persists in them, so never one who has been removed. Its counts follow from the saved answers, and its status from those and the students that it lists. Removing a student, or letting one back in, changes no closed question or its answers. That no question or misunderstanding comes twice is only tested, as are the report's order and the matching and merging of misunderstandings' names.
- **Asking again.** Only the class's teacher can ask a question again, and only a closed one. That adds one question, in its first round, with the same wording, options, correct answer, explanation and misunderstandings. It changes nothing else, so no answer, group or total. The repeat's label is only tested.
- **Whether it stuck.** The teacher is sent a comparison just for a closed repeat whose earlier question is still there. It counts just those who answered the earlier question both times, ended right and answered the repeat's first round, each once. It says how many of them began right, and names just the others, each once, with the option that they began on. Nobody else can load that screen. The names' order is only tested, as is that the comparison is sent nowhere else.
- **Secrets.** These are proved of all that a student's screens and the projector load about a class, which src/secrecy.stet lists. The replies to a press, such as answering or sending a message, are only tested, and nothing is proved about how long a reply takes.
  - Until a question closes, its correct answer, explanation and misunderstandings make no difference to what's loaded, or to a refusal.
  - The same goes for a closed question while any question of its class with exactly its wording is open, and a student isn't sent its totals then. A tab that asks whether that question is over is told so just when it's no longer open, and only for someone in the class. What the tab then shows is only tested.
  - What a classmate chose makes no difference either, except to the groups, which give hints that NOTES.md explains. The projector does count how many have answered. Once a question has closed, it's only tested that its page and its results don't say who chose what.
- **Who can read answers.** Only the store's rules and five functions in src/access.stet can open a saved answer or an answer key. Those five give a person nothing unless it's their own, they teach the class, or they're in the class and the question has closed.
- **Changes.** These hold for every request:
  - Only a class's teacher changes the class, its tables, or its questions' wording, options and rounds, or renames its students. That only she changes a question's correct answer, explanation or misunderstandings is checked on every change.
  - Only a student and their teacher change their seat.
  - A question moves on a step at a time, and its wording and options are fixed once it's asked. Taking one back deletes it and adds a new draft.
  - Only a repeat begins in its first round, and it has the wording and options of a closed question of its class.
  - Students answer only for themselves, while that round is open.
  - Groups and their tables' names never change, and only a group's members write to it.

**Checked on every change,** which is refused if it fails
- The groups that are saved hold exactly the students who answered in the first round.
- If any group has a table, each student is grouped in their own pool, under its table's name. Just a student who sat elsewhere is told to go there.
- No other grouping of any pool would mix its saved answers better. The function that judges this is proved to refuse any worse grouping, and to accept the one that's formed. Looking up the answers for it is only tested.
- A question has one correct option, which is fixed once it's asked, and each wrong one names a misunderstanding.
- Each student of a class has a name there, and no two of those are alike.
- Each seat is at one of the class's tables, and belongs to a student who hasn't been removed. No two of a class's tables have alike names.
- A class has at most one question open, and what's deleted leaves nothing behind.
- A teacher's classes, tables and questions don't grow past the limits in NOTES.md.

**Only tested**
- The counts in the list of students. They're compared with a plain model, along with the report and each question's totals, after every step of drawn courses. Those have namesakes, missed rounds, removed and renamed students, merged misunderstandings, tables and seats that change, and questions that are asked again, deleted or taken back.
- The teacher's two figures for who would have someone to disagree with, that a round is grouped the way she chose, and the order of the groups' numbers. The same courses compare those, and find the figures by trying every grouping.
- That the list of students, who is awaited, the groups, the messages, the report and the projector give each student the right name, which the same courses compare. The compiler also keeps them from calling the function that gives an account's name.
- That classes which were saved before students had names get them at the next start. src/store_before_names/ is a data folder that such a build wrote. Likewise src/store_before_tables/ shows that classes from before tables keep their groups, totals and report.
- That no other request gives a student the answer or the totals, that neither a student nor the projector is sent a draft's wording, that the projector's page asks for nothing that it shouldn't, and that classes are kept apart.
- That five tables of six fit on a projector of 1280 by 800. The test has names of 24 characters, six two-line options and a question of 195 characters. Much longer ones still scroll. The teacher's list of those tables has two to a row at 1280 wide, and doesn't scroll sideways at 390.
- That a question, its options and its explanation keep their spaces, which is measured on each screen that shows them.
- That a second press isn't dropped while the first is on its way. The test tries every pair of deleting, copying and asking drafts, of deleting tables and seating students, and of removing students and letting them back in.
- That a tab hides the results that it has kept. Drawn visits go through a tab's whole history offline, in Chromium. Other browsers aren't tried.
- Everything that the page shows, and what happens with a stale screen, a race, a lost reply or a crash.
- That no single request of one teacher's holds up another's lesson. test/greedy_teacher.mjs tries that with a full class of the largest drafts. Nothing limits how many requests one account sends at once.
- Live updates. One test runs a lesson on 12 students' real pages and the projector. test/lecture.mjs takes 151 students, in a class with 100 tables, through 20 questions on the built server, with all of their pages open. There a script stands in for each page by sending its polls, so it needs mending if a new Stet changes those. Neither has a real school's network.

## Limits
Writing questions:
- **Ask** gives no warning of an edit that wasn't saved, and opens the question as it was last saved.
- A question that's being written or edited stays on the teacher's device until she saves it or cancels, even if she signs out. The page shows it only to her, but anyone who uses that browser can read it in the browser's storage.
- A doubled space inside a misunderstanding's name makes it another misunderstanding. Renaming one to the other merges them.
- Copying a class copies its repeats too, so a question that was asked twice arrives as two drafts.

During a lesson:
- A press that's made before a page's script has loaded can be lost, with no message. A student's answer has been saved once their page says "Your first answer is…" or "Your second answer is…".
- Sixty students' groups don't fit on a projector of 1280 by 800, so the teacher has to scroll. Each student's own page gives their group.
- Partners are random only among those who chose the same option. Which options meet in a group follows from the totals, so four who all chose differently always get the same pairs for the same answers, and two rare options may never meet.
- A reworded question hides no results, even if only a capital or a space has changed.
- A tab that went offline before a question was asked can't hide the results that it already has. One that went offline afterward goes on hiding them until it's online again.

Names:
- Two names can look the same and count as different, as with a Latin and a Cyrillic "a". Case follows Unicode's default rules, which don't pair Turkish İ with i, or I with ı.
- Invisible characters are kept, so a student's or a table's name can look blank, or just like another. A right-to-left override turns the names after it on that line backward, until the teacher renames that student.
- Only **Students** lists names in a dictionary's order. "Waiting for", the report and a comparison go by the characters' codes, as in Bo, Zoe, ann, Émile. **Tables** ignores case, but also puts Émile after Zoe.

## Reading the code
- src/ is the server. Start with state.stet and question.stet for what's saved, rules.stet and quota.stet for how it may change, and access.stet for who may see it. pools.stet, grouping.stet, outcome.stet, comparison.stet and persistence.stet do the reckoning, and student_names.stet has what students go by. pooling.stet, mixing.stet, figures.stet, saved_rows.stet and secrecy.stet say what the claims about those mean.
- site/ is the page, which starts in site/src/app.stet. Both sides use share/.
- It uses Stet's tables, sortable list, combobox, menus, dialogs and toasts. A class's sections are links and not widgets/tabs, since each is a screen with its own address. Students are seated by a menu and not on extra/sortable's board, since a table's students have no order, and there may be 100 tables to drag across. A comparison's students are a plain list and not a data table, since each is one short sentence with nothing to sort or filter by. The charts are drawn by hand, since there's no part for them.

## Accounts
Anyone can create an account, with a code that's mailed to them. A built server starts with no settings, but nobody can sign up until it has the mail settings below, or SMTP=log to print the mail.

An admin is optional. Admins give roles at /people, and can demote or disable each other. Staff can invite members and disable them. Neither can see into a class, but whoever runs the server can read all of its data.

## Putting it online
Stet's pages are experimental, and `stet doc KNOWN.pages` lists their known bugs.

Take a backup before the first start on data from a build that had no tables or no repeats, since an earlier build refuses it afterward.

After changing a saved type, run `stet accept`. For a hosting service, run `stet release --verify --target x86_64-linux-gnu` and then `stet deploy docker`, which adds a Dockerfile and out/backup. Ship everything in out/, and give it these settings. `stet doc DEPLOY BACKUPS` has the rest.
- HOST=0.0.0.0 serves other machines, and PORT is 8080 by default. HOSTS lists the names that people call it by, separated by commas, such as notes.example.com or a router's nas.lan or nas.fritz.box. The server refuses any other, apart from an address or a local name such as localhost.
- STET_BEHIND_PROXY=https says that a proxy in front of it handles TLS. With no proxy, as on a local network, set it to `none`. Passwords and cookies then travel unencrypted.
- DATA is the folder that it saves in, which has to be on a disk that lasts. After the first start, set DATA_THERE=1, so that it won't start empty if that disk is missing. Back it up with `out/backup --from FOLDER --to NEW_FOLDER`, and never with cp.
- ADMIN_EMAIL and ADMIN_PASSWORD add an admin. Use an address that's yours, since its mail can reset the password. If no admin can sign in, a new address adds another.
- SMTP is the mail relay's HOST:PORT, and SMTP_LOGIN is user:password@HOST if it needs a login. MAIL_FROM is the sender's address, and SITE_URL is where a mail's links lead.
