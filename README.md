# Answer, Argue, Answer Again

This is a web app for a classroom. Students answer a question privately, talk it over with a classmate who disagrees, and answer again. The teacher sees how many moved from each option to each other one, and which misunderstandings persist from question to question.

## A first lesson
You can play a teacher and two students on one computer. You need Stet, Node 22.15 or later, and a browser.

1. Start the server from this folder, and wait until it prints `ready`. It saves everything in data/, and Ctrl-C stops it.

       stet run --watch

2. Open a window for each person. Two tabs at the same address would share one sign-in, so use these:
   - Tess, the teacher, opens http://127.0.0.1:8081.
   - Ann opens http://localhost:8081.
   - Bo opens http://127.0.0.1:8081 in a private window.
3. In each window, press **Create an account**. Enter an address such as tess@example.com, the person's name and a password such as `a-password`, and press **Join**. No mail is sent, and the terminal prints it instead. Copy the code from the line under `Your code to join`, enter it, and press **Join** again.
4. As Tess, enter "Physics" as the class name, and press **Start a class**. The class's code is under its name. Press **Copy from**, and choose **Samples: forces and motion**.
5. As Ann and as Bo, enter the class's code, and press **Join a class**.
6. As Tess, press **Ask** beside the first question, which is about throwing a ball. It appears on both students' pages.
7. Choose A as Ann, and C as Bo. Tess's page says "2 of 2 have answered". As Tess, press **Close round and make groups**.
8. Ann's page says "Talk it over with Bo". Suppose that he convinces her, and choose C as both of them.
9. As Tess, press **Close round and show results**.

Under **Changes of mind**, Tess now reads "50% → 100%" correct, and that one student went from wrong to right. Under **Groups** she sees who moved: Ann went from A to C, and Bo stayed on C. Ann's page says "The answer is C." and "You moved from A to C."

## Teaching with it
- **Write your own questions** with **Write a question**, and name the misunderstanding behind each wrong option. If you use the same name in several questions, **Misunderstandings** shows in whom it persists.
- **Show the room the Projector view,** since your own screen has the answer and the totals. You can run a whole lesson from it.
- **Have students argue where they sit** by adding the room's tables under **Tables**. Students choose theirs on their own page, or you seat them. You then close each first round at tables or across the whole room, and your own screen shows how many would have someone to disagree with each way. Groups that aren't sitting together can write to each other.
- **See whether a question stuck** by opening it once it has closed, and pressing **Ask again**. Students can't look up the old answer meanwhile. When the repeat closes, you see how many of those who had ended right began right this time, and who didn't.
- **Rename or remove a student** under **Students**. A second Sam goes by "Sam (2)" until you choose something better.

Read [Limits](#limits) before a real class, and [Putting it online](#putting-it-online) for a server that students can reach. NOTES.md has the exact rules.

## What's proved, and what's tested
What's *proved* holds for every input, and `stet prove` shows that. What's *checked* is looked at on every change, which is refused if it's wrong. What's *tested* has held in the cases that `stet test --scripts` tries.

The proofs are about what the server saves and sends. They leave out calls that panic, and take Stet's store at its word. So all that the pages show is only tested, even where the figures behind it are proved.

### The brief's promises
1. **Students see neither the correct answer nor the totals until the second round closes.** This is proved of all that a student's screens and the projector load about a class. Until then, neither the answer and its explanation nor the option that a classmate chose makes any difference to that, apart from who is grouped with whom. The replies to a press are only tested, and nothing is proved about how long a reply takes.
2. **Everyone who answered lands in exactly one group of two or three, unless they answered alone.** This is proved of the groups as they're formed, and so is that their sizes don't depend on what anyone chose. Looking up seats, shuffling and saving aren't proved, so the saved groups are checked too.
3. **Groups mix different answers wherever they can.** It's proved that no other grouping of a table, or of the room, gives more students someone to disagree with. The saved groups are checked for this too. Looking up the answers for that check is only tested.
4. **The teacher sees how many moved from each option to each other one.** It's proved that the totals and moves count each saved answer once, and nothing else, and that they come with the question's own correct option.
5. **Changes of mind count only students who answered both times.** This is proved of the moves, and of the counts of those who changed their mind, or went from wrong to right or right to wrong.
6. **The teacher sees which misunderstandings persist.** It's proved that the report has every misunderstanding, is drawn from just the class's closed questions, and names just the students of the class in whom each persists. Its order, that nothing comes twice, and the matching and merging of names are only tested.
7. **Each wrong option reflects a misunderstanding.** This is checked, along with there being one correct option, which is fixed once it's asked.

### Also proved
- An answer is accepted just when it's from a student of the class, in the open round, for one of the options. It changes no other answer.
- The functions that can open a saved answer or an answer key give a person nothing unless it's their own, they teach the class, or they're in the class and the question has closed.
- While a question is open, students aren't sent the results of a closed one with its wording. Their tabs are told that it's over just when it is. That the tab hides what it has kept is only tested, in Chromium.
- A student is sent their own group's number and table, and the names of just their partners.
- Groups never change, and only a group's members write to it.
- A question moves on a step at a time, and its wording and options are fixed once it's asked.
- Only a class's teacher changes the class, its tables, or its questions' wording, options and rounds, or renames its students.
- Joining takes the class's present code, and adds only the person who asked.
- A student who joins or is renamed gets a name that's alike to no other in the class. Which name they get, and which names count as alike, are only tested.
- A change of seat is accepted just when a student of the class, or their teacher, asks for one of the class's tables, or none. Deleting a table unseats just those who sat there.
- Removing a student changes no closed question or its answers.
- Asking again adds one copy of a closed question, and changes nothing else. Its comparison counts and names just the students that NOTES.md says. That only the teacher's screen is sent it is only tested.

### Also checked
- Only a class's teacher changes a question's correct answer, explanation or misunderstandings.
- At tables, each student is grouped in their own pool, and is told to move only if they sat elsewhere.
- Each student has a name, and no two students or tables of a class have alike names.
- Each seat is at one of the class's tables, and belongs to a student who hasn't been removed.
- A class has at most one question open, a teacher keeps within her limits, and what's deleted leaves nothing behind.

### Only tested
- A request that should succeed does, a screen is sent the right question with the student's own answers, and questions are numbered in the order that they're asked.
- The list of students, who is awaited, the names on the teacher's screens and the projector, and her figures for each way of grouping are right. Random courses compare them with a plain model after every step.
- Classes are kept apart, students aren't sent drafts, and a closed question's results don't say who chose what.
- The app copes with a stale screen, a race, a lost reply, a crash, and a second press on a slow connection.
- A question keeps its spaces on every screen, and five tables of six fit on a projector of 1280 by 800.
- Classes that earlier builds saved still open, with their answers and groups.
- No single request of one teacher's holds up another's lesson. Nothing limits how many requests one account sends at once.
- Pages follow a lesson as it happens. That's tried with 12 students' real pages, and with a script that stands in for 151. Neither has a real school's network.

## Limits
Writing questions:
- **Ask** gives no warning of an edit that wasn't saved, and opens the question as it was last saved.
- A question that's being written or edited stays on the teacher's device until she saves it or cancels, even if she signs out. The page shows it only to her, but anyone who uses that browser can read it in the browser's storage.
- A doubled space inside a misunderstanding's name makes it another misunderstanding. Renaming one to the other merges them.
- Copying a class copies its repeats too, so a question that was asked twice arrives as two drafts.

During a lesson:
- A press that's made before a page's script has loaded can be lost, with no message. A student's answer has been saved once their page says "Your first answer is…" or "Your second answer is…".
- Sixty students' groups don't fit on a projector of 1280 by 800, so the teacher has to scroll. Very long names or questions can do the same to a smaller class. Each student's own page gives their group.
- Partners are random only among those who chose the same option. Which options meet in a group follows from the totals, so four who all chose differently always get the same pairs for the same answers, and two rare options may never meet.
- A reworded question hides no results, even if only a capital or a space has changed.
- A tab that went offline before a question was asked can't hide the results that it already has. One that went offline afterward goes on hiding them until it's online again.

Names:
- Two names can look the same and count as different, as with a Latin and a Cyrillic "a". Case follows Unicode's default rules, which don't pair Turkish İ with i, or I with ı.
- Invisible characters are kept, so a student's or a table's name can look blank, or just like another. A right-to-left override turns the names after it on that line backward, until the teacher renames that student.
- Only **Students** lists names in a dictionary's order. "Waiting for", the report and a comparison go by the characters' codes, as in Bo, Zoe, ann, Émile. **Tables** ignores case, but also puts Émile after Zoe.

## Reading the code
AGENTS.md says how to make a change.
- src/ is the server. Start with state.stet and question.stet for what's saved, rules.stet and quota.stet for how it may change, and access.stet and hiding.stet for who may see it.
- pools.stet, grouping.stet, outcome.stet, comparison.stet and persistence.stet do the reckoning. pooling.stet, mixing.stet, figures.stet, saved_rows.stet and secrecy.stet say what the claims mean.
- site/ is the page, which starts in site/src/app.stet. Both sides use share/.
- The tests are the .tests files in src/, and the scripts in test/ try the built server. test/live_page.mjs imitates a page's polls, so it needs mending if a new Stet changes those.
- The page uses Stet's tables, sortable list, combobox, menus, dialogs and toasts. A class's sections are links and not widgets/tabs, since each is a screen with its own address. Students are seated by a menu and not on extra/sortable's board, since a table's students have no order, and there may be 100 tables to drag across. A comparison's students are a plain list and not a data table, since each is one short sentence with nothing to sort or filter by. The charts are drawn by hand, since there's no part for them.

## Accounts
Anyone can create an account, with a code that's mailed to them. A built server starts with no settings, but nobody can sign up until it has the mail settings below, or SMTP=log to print the mail.

An admin is optional. Admins give roles at /people, and can demote or disable each other. Staff can invite members and disable them. Neither can see into a class, but whoever runs the server can read all of its data.

## Putting it online
Stet's pages are still experimental.

Take a backup before the first start on data from a build that had no tables or no repeats, since an earlier build refuses it afterward.

After changing a saved type, run `stet accept`. For a hosting service, run `stet release --verify --target x86_64-linux-gnu` and then `stet deploy docker`, which adds a Dockerfile and out/backup. Ship everything in out/, and give it these settings. `stet doc DEPLOY BACKUPS` has the rest.
- HOST=0.0.0.0 serves other machines, and PORT is 8080 by default. HOSTS lists the names that people call it by, separated by commas, such as notes.example.com or a router's nas.lan or nas.fritz.box. The server refuses any other, apart from an address or a local name such as localhost.
- STET_BEHIND_PROXY=https says that a proxy in front of it handles TLS. With no proxy, as on a local network, set it to `none`. Passwords and cookies then travel unencrypted.
- DATA is the folder that it saves in, which has to be on a disk that lasts. After the first start, set DATA_THERE=1, so that it won't start empty if that disk is missing. Back it up with `out/backup --from FOLDER --to NEW_FOLDER`, and never with cp.
- ADMIN_EMAIL and ADMIN_PASSWORD add an admin. Use an address that's yours, since its mail can reset the password. If no admin can sign in, a new address adds another.
- SMTP is the mail relay's HOST:PORT, and SMTP_LOGIN is user:password@HOST if it needs a login. MAIL_FROM is the sender's address, and SITE_URL is where a mail's links lead.
