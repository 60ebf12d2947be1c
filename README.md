# Hearing Interpreter Teams

This page helps a coordinator to staff a tour of public hearings in South Africa with interpreters. It checks that every speaker can be understood by everyone, and that each interpreter can get from town to town in time. It then gives her sheets for the teams, and a public notice with only the languages that she can honestly advertise.

It runs in the browser with no server, and is written in Stet. Stet's pages are experimental, and this one has only been tried in Chromium.

    stet run --watch    # serves it at http://127.0.0.1:8080, and needs Node 22.15 or later
    stet test
    stet prove
    stet release        # writes site/dist, for a host that answers every address with index.html

## The words that it uses

- A language has **the floor** while someone is speaking it to the hall. Only one has the floor at a time, and that time is a **moment**.
- A **direction** is one way of working, such as English → isiZulu. The language that an interpreter works into is their **output**.
- In a **relay**, an interpreter follows a colleague's output in place of the floor, as in Sesotho → English → isiZulu. Three interpreters in a row make a **long relay**.
- A **path** goes from one of a hearing's languages to another. It's **carried** if the team can interpret along it, directly or by relay.
- A **relief partner** takes turns at the same output, and has no other job at that moment.
- Someone is **counted** at a hearing if they're booked for it, aren't away that day, and can get there in time. Only those who are counted carry anything.
- A trip between two towns is **untimed** if one of them isn't on the map and no time has been entered for it. Any other trip is timed.
- A hearing is **ready** if it has no problems and no warnings.

## Staffing a tour

The page opens on an example, and **File** starts a tour of your own.

1. On **Tour**, add a hearing for each town, with the chair's language and the town's. The trips between them are checked as you go.
2. On **Interpreters**, list each person, the directions that they work in, and any days away.
3. Back on **Tour**, **Fill the teams** proposes bookings for every hearing. Untick any hearing that should get nobody, and press **Book them**, which is one change to undo.
4. Open a hearing to see who can follow whom, and pick a square to trace that path. **Book an interpreter** ranks the roster by what each person would mend, and says what that would cost elsewhere. **Getting here** lists the trips that the team makes, and lets you enter their times.
5. Print the **Team sheets**, by hearing or by interpreter, and print or copy the **Notice**.

### A worked example

1. Run `stet run --watch`, and open http://127.0.0.1:8080. If this browser already has a tour, choose **File**, **Load the example…** and **Load it**. The notice leaves out Sesotho in Mthatha and sign language in Upington.
2. Press **Fill the teams**, and then **Book them**. That makes five bookings, which carry every path.
3. One problem is left, since Lerato Mokoena can't get from Mthatha to Upington overnight. Open **Upington**, press the cross beside her name to take her off the team, and go back to **Tour**.
4. The siSwati and Sesotho interpreters still have no relief. On **Interpreters**, press **Add an interpreter**, and name him Thabo Tau. Give him English into siSwati, press **Another direction**, and give him English into Sesotho. Tick **Both ways** on each line, and press **Save interpreter**.
5. On **Tour**, press **Fill the teams** and **Book them** again. He's booked for Mbombela and Mthatha.

The totals on **Tour** change as follows.

| After step | Hearings ready | Language paths carried | Problems | Warnings |
|-|-|-|-|-|
| 1 | 2 of 6 | 79 of 88 | 4 | 7 |
| 2 | 3 of 6 | 88 of 88 | 1 | 2 |
| 3 | 4 of 6 | 88 of 88 | 0 | 2 |
| 5 | 6 of 6 | 88 of 88 | 0 | 0 |

**Notice** now says "Every language that a town needs is on the notice." In the text that **Copy as text** gives, the two entries that were short of a language read:

    Town Hall, Mthatha
    Mon 8 March 2027, 10:00–15:00
    You can take part in English, isiXhosa, Sesotho or South African Sign Language.

    Community Hall, Upington
    Tue 9 March 2027, 10:00–15:00
    You can take part in English, Afrikaans, Setswana or South African Sign Language.

### Three limits to watch for

- An entered time may be split over the night, so a four-hour flight passes on two hours in the evening and two the next morning.
- A road's estimate goes straight across Lesotho, so enter the real time for a trip that has to go round it, such as Matatiele to Phuthaditjhaba.
- Filling can freeze the page for well over a minute, with no way to stop it, and does so again at each untick. With 60 interpreters who mostly work through English, 20 empty hearings of four languages took under 5 seconds. Harder tours have taken 13 to 18, and 27 hearings of eleven languages took from 50 to 94.

## An open question for the owner

Should a venue that's nothing but invisible joiners, such as a pasted U+2060, be blank? Today it counts as another venue, though the notice doesn't show it before a date.

## The rules that must always hold

- Interpreting in one direction never implies the reverse.
- A language is advertised only if it can be carried both to and from the chair's language within the allowed relays.
- No interpreter is counted for two outputs at the same moment.
- No advertised language goes unserved so that one that's off the notice can be served.
- Nobody is counted at a hearing, or expected to travel, on a day when they're away.
- Whoever is counted at two hearings in a row, at different named venues, has at least an hour between them.
- No hearing is called ready while anyone counted there has made an untimed trip, to it or earlier on the tour.
- The kind of space in a name never changes who's counted or what's advertised.
- Whatever a green badge in the booking list promises is true once that person is booked.
- Filling the teams costs nothing. Every old booking is counted or not as before, every new one is counted, and every language that was advertised still is.
- What's booked is exactly what the proposal showed.
- Every hearing is on the notice exactly once, with its own venue, date and hours, and with every language that it advertises.
- The screen, the printed notice and the copied text say the same.
- The latest saved tour that couldn't be read can be downloaded until the coordinator discards it.

## The other rules

### Languages and teams

- The languages are the twelve official ones, with Khoekhoegowab, chiShona and Portuguese.
- One person can work both English → isiZulu and isiZulu → English, since those are different moments. They can't give both isiZulu and isiXhosa while the chair speaks, or be both halves of a relay.
- Each hearing allows no relays, one or two, and starts with one. A relay may pass through a language that the town didn't ask for. A long relay is flagged even where it's allowed.
- Working without a relief partner is a warning, and doesn't stop a language from being advertised. Where partners follow different sources, the longer path counts.
- When there aren't enough people, the town's languages are served in the hearing's order. While the chair speaks, those that can answer go first. While a member of the public speaks, the chair comes first, then the advertised languages, and then the others. After that the page avoids long relays, then finds relief, and last avoids any relay.
- A hearing that lists only the chair's language gets a warning, since the town's may have been forgotten.

### Names

- Capitals don't make another name, and any run of spaces is one ordinary space, including no-break and zero-width ones. That goes for towns and venues, whether they're typed, pasted, already saved or from a file, and the notice prints ordinary spaces. The form for an interpreter compares names in the same way, and refuses one that's taken.
- One name is one town, so the page can't tell two Middelburgs apart unless a province is added to one. A hearing's form says so when another hearing is in its town, and still saves.

### Travel and days away

- Teams travel between 05:00 and 21:00, and arrive an hour before the hearing. No travel is counted within a town.
- Unless a time has been entered, a road is guessed to be a quarter longer than the straight line, at 80 km/h. The towns' positions are approximate.
- If a saved tour has times for one trip under two spellings, the older is used until that trip is timed again.
- Another venue in the same town takes 60 minutes, at any time of day, even if a hearing with no venue comes in between. The same venue, or a blank one, needs no time.
- Someone who can't make both of two hearings is counted only at the earlier. Each booking is checked against the last hearing that they attend before it. If that trip is untimed, it's also checked against the last hearing from which the trip is timed.
- Someone who makes an untimed trip is otherwise still counted. That hearing warns of the trip until it's timed, and so does every later one at which they're counted. A trip to a hearing at which they aren't counted wasn't made, and passes nothing on. The warning has a button to time the trip, and is beside the notice too, but never on the printed notice.
- A hearing warns of one earlier trip at most, and of none if it already warns of an untimed trip to itself. It names the trip that arrives at the earliest hearing, and of those the one whose hearing of departure ends first. The order of the tour's list settles ties.
- A period away includes its first day and its last. A booking on such a day is a problem, and doesn't keep that person from another hearing. If days away are what rule out a trip, the problem says so. A day away between two hearings in one town costs nothing.
- The time for a trip on **Tour** and under **Getting here** is for someone with no days away. A personal sheet has that person's own.

### The booking list

- The badges set the list's order, and someone with no green badge mends nothing at this hearing.
- "Opens" is how many more paths would be carried, after taking off any that would break.
- "Shortens" counts the long relays that would still be carried, by fewer interpreters.
- "Relieves" is for someone who works alone while some language has the floor, and would then have a partner while it does. Losing the job isn't relief.
- If someone would miss another venue in the same town, or can't get here from one, the badge names that venue.

### Filling the teams

- Filling only adds bookings, and only of people who are free, which means that booking them costs nothing. An untimed trip doesn't affect the choice.
- It aims first to advertise languages, then to carry the other paths, then to avoid long relays, and last to give relief. Between plans that advertise as many languages at a hearing, it prefers the more pressing ones. Relief is measured by the jobs that are done alone, for each language that can have the floor.
- It books people who only help together, such as the halves of a relay.
- Someone who could put a language on one notice isn't spent elsewhere on a lesser aim, or on a job that another free person could do.
- Nobody who's free and would help is left out, so filling again at once proposes nothing.
- No new booking is needless, even if entered times make it the quicker way to another hearing. Such a booking stays only if taking it out would cost a language that was advertised, or would only bring it back.
- Where hearings tie for a person, the first on the tour wins. They tie if they'd gain as many languages, or at a lesser aim, if as many paths or long relays would be mended. For relief they always tie.
- Where people tie, it prefers someone with another booking, which may be in the same proposal, and then goes by name.
- For each language that stays off a ticked hearing's notice, it gives a reason. If even the whole roster couldn't advertise it as that hearing's only need, it says that the roster can't carry it. Otherwise it says that too few people are free.
- If the tour has changed since the proposal was made, nothing is booked.
- It doesn't always find the best plan for the whole tour. It sees to one aim at a time, in the tour's order, and then moves people between hearings while that does better. For an aim other than a language, it moves one person at a time. It won't take someone from one hearing in order to gain at two others. It can also miss a group that would only rearrange a relay, so that fewer work alone but some still do.

### The notice

- Each town has one entry, which stands where the town's first hearing does, and is spelt as that hearing spells it. If the town has several hearings, each has a line, the earliest first.
- Hearings in a row within an entry share a sentence of languages only if they advertise just the same ones. Each sentence is for the lines between it and the one before, so it's printed again if a hearing with other languages comes in between.
- The languages are in the order of the town's first hearing, and any that it doesn't list come last.
- **Before you publish** heads each hearing with its own spelling of its town, and adds its date and hours if the town has another. It gives no venue, so two hearings in one town at the same time are headed alike, though each heading opens its own.

### Saving

- The tour is kept in this browser, and can be saved to a file. The last 100 changes can be undone, until the page is reloaded or another tab changes the tour.
- A form won't save over a hearing or an interpreter that another tab has changed since it opened.
- A hearing's form stays open while a language is typed but not picked, and asks for that text to be picked from the list or cleared. Spaces alone aren't text.
- A new tour keeps only what's ticked. One box keeps the roster, with its directions and days away. The other keeps the travel times that were entered, and always starts unticked.
- A file or a saved tour can't be read if it repeats an id, allows more than two relays, has a hearing that doesn't end after it starts, or has a period away that ends before it starts.
- A saved tour that can't be read has a message on every screen, through changes and reloads, which is never printed. **Download it** gives the saved text exactly. **Discard it** asks first, ends the message for good, and leaves the open tour alone. If there are several, the latest is offered, and discarding it erases them all.

## What's proved

These hold for every tour. They're about the answers that the page works out, and how a screen shows those is only tested. site/src/rules/promises.stet has the main claims, and the rest are beside their code.

Throughout, two names are the same town or venue if they differ only in capitals once their spaces have been tidied. Tidying the spaces, finding a town on the map and estimating a road are only tested.

**Advertising**

- A language is advertised only if it's carried both to and from the chair's, within the allowed relays, by people who are counted at that hearing and work in those directions. The chair reaches all of those languages at once, with nobody giving two outputs. This is checked on every call, and it's the check that's proved.
- Each of the town's languages is either advertised or listed as withheld, and no other is advertised but the chair's. That none is withheld needlessly is only tested.

**The notice's entries**

- Each town that has a hearing has exactly one entry. It holds just that town's hearings, once each and in the tour's order, and is spelt as the first of them is.
- The languages that go with a hearing are exactly those that it advertises. So whichever date someone picks, each of them can be carried to and from that hearing's chair.
- Putting an entry into words is only tested. So are the order of the towns and of the languages, and that hearings share a sentence whenever they can.

**Who's counted**

- Only people who are on the roster and booked for a hearing are counted there, and nobody is counted at two hearings that overlap.
- Nobody is counted at a hearing on one of their days away.
- Everyone has time, outside their days away, to get from each hearing at which they're counted to their next. If that trip is untimed, a single minute is enough, but they must then also have time to come from their last hearing from which the trip is timed.
- Whoever is counted at two different named venues has at least an hour between them, if those hearings are in a row or in one town.
- Someone who's booked is only left out if they're away that day, or can't get there from an earlier hearing at which they're counted.

**Travel**

- The time that there is for a trip is exactly the minutes between 05:00 and 21:00, from the end of one hearing until an hour before the next, apart from those on that person's days away.
- Between hearings that don't overlap, a timed trip is in time if it fits in those minutes, and is ruled out if it doesn't. Within a town, it's ruled out just when the venue changes with less than an hour between. Only an untimed trip is left unchecked.
- A time that was entered is used for its own two towns, in both directions, and for no others.

**Flags**

- A hearing has a problem if any path between its languages is broken, or if someone who's booked is away or can't get there. It isn't called ready if any of its languages is reached by a long relay, or if anyone works without relief. That each flag is deserved, and names the right languages and people, is only tested.
- No hearing is called ready while anyone counted there has made an untimed trip, to it or earlier on the tour. Which trip its warning names, and that it has no needless one, are only tested.

**The booking list**

- Once someone is booked, each language that they were said to let you advertise is advertised, and the paths carried have risen by the number that they were said to open.
- "Shortens" counts exactly the long relays that are then still carried, and no longer long. "Relieves" names exactly those who worked alone while some language had the floor, and then have a partner while it does.
- Who's on the list and in what order, counting the paths, "Mends nothing here" and the badges about what a booking would cost are only tested.

**Proposals**

- A proposal only adds people to teams, and costs nothing: every old booking is counted or not as before, every new one is counted, and every language that was advertised still is. This is checked on every call, and it's the check that's proved. Whom it chooses, and that an unticked hearing gets nobody, are only tested.
- A proposal lists each hearing as it will be once it's booked, with just the people who'd be new there. Booking it makes exactly that tour, or changes nothing if the tour isn't the one that it was made for.

**Changes**

- Adding, replacing or removing an interpreter or a hearing, booking someone, taking them off and timing a trip each leave the rest of the roster, the hearings and the times alone. Someone new is on no team, and nor is someone who's removed. That a form saves what was typed is only tested.
- An edit to a hearing or an interpreter is saved if they haven't changed since the form opened, and otherwise changes nothing. For a hearing, which details are compared and saved, and that it keeps its team and relays, are only tested.
- A new tour has no hearings. It has the last one's roster just if that was asked for, and its travel times just if those were. Which box asks for which is only tested.
- No two interpreters share an id, and nor do two hearings.
- **Discard it** erases nothing until a question has been answered with a yes. That nothing else loses a tour that can't be read is only tested.

## What's checked as it runs

- At any moment, nobody has two jobs, whether working or as relief, and everyone works in a listed direction, following the floor or an output that's really being given. The search for who does what isn't proved itself. Its answer goes through a proved check on every call, and one that failed it would be an error, and never shown.
- Every proposal is checked to cost nothing. Bookings that failed the check would be an error, and never offered.
- A file or a saved tour is checked as it's read, by the rules under Saving.

## What's only tested

- The search should find the best use of a team, so that no language is held back needlessly. One moment is compared with trying every assignment on random teams of six, and a whole hearing on teams of up to five. On teams of up to 14, other languages are tested never to keep a speaker from the chair, or the most pressing language off the notice, and the advertised languages are tested to be served as if no other were listening.
- Whom filling chooses is tested on random tours of four hearings and up to seven people, by trying every single booking, release, swap and move against the rules above. Every group is tried on tours of one hearing. The languages gained, and the reasons for those that stay off, are tested by example. Its speed was only measured by hand.
- The flags about paths, people and earlier trips are compared with a plain model on random teams and tours. Examples test when a problem blames days away, and the warnings about an untimed trip to the hearing itself and about a hearing with no languages of its own.
- Random tours are respelt with each of Unicode's spaces, and must keep their map, teams, number of flags and notice.
- After random typing and picking, a hearing's form must save just the languages that it shows, or say which text it can't.
- The notice's text is compared with a plain model on random tours of up to eight hearings. Examples test the headings in **Before you publish**, and that the screen, the printed notice and the copied text agree.
- The wording, the ranking of whom to book, and everything that the page draws, saves and undoes are tested, and so is the worked example above. The languages that each screen offers are compared with trying every assignment, on eight random tours. Every job is read back from the team sheets, on teams with up to all of the languages. The page tests also use two tabs at once, damaged files, a phone's screen, random clicks, and a month of hearings.
- Downloading a tour that couldn't be read is tried with several in turn, two tabs, full storage, and the copies that older versions of the page kept.
- The printed notice is tested to have none of the coordinator's cautions, and the sheets to be printed whole. Where the pages break was only checked by hand.

## The code

The code is in site/src/, and each file's tests are beside it.

| Where | What it has |
|-|-|
| rules/ | The rules, with no page in them. review.stet gathers all that's worked out about a hearing, and promises.stet has the main claims about that |
| rules/routing.stet, search.stet and coverage.stet | Who interprets what at one hearing, and so what it may advertise |
| rules/travel.stet, itinerary.stet and staffing.stet | Whether a trip can be made, where one person is counted or why not, and who's counted at a hearing |
| rules/filling.stet, moves.stet, planner.stet and proposal.stet | The steps of filling, its moves between hearings, its drafts, and the check of its answer. It asks recruiter.stet about one hearing, diary.stet about one person, and aims.stet for scores |
| rules/spelling.stet | How names are tidied and compared |
| drawing/ | The layout of the map and of the relay diagram |
| views/ | The screens and dialogs, each beside its styles |
| plan.stet | The tour that's open, with saving and undo |
| unread.stet | The saved tours that couldn't be read |
| rules/samples.tests and saved_tours.tests | The helpers with which a test builds a tour, and opens the page on it |
| rules/model.tests and filling_model.tests | The slow models that the search and filling are held to |

To add a language, give it a row in site/src/rules/language.stet and a colour in site/style.css.

The page uses Stet's look, data_table, sortable, undo, uploads, icons, avatar, dialog, toasts, tabs, menus, tooltips, shortcuts and combobox. It leaves data_table out of the grid of paths, which is a square of buttons with headers down both sides, and has no records to sort or filter. Nor is the proposal a table, since each hearing has a few sentences and a list, in the tour's order. It leaves zoomable out of the map, which closes in on the tour by itself.
