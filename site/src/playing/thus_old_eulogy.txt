For Thu

You died in the spring after the flood, having told Dr. Hanh exactly how you felt. We never found out much about what you did. We knew you by what you didn't do.

“I never tell a lie.”

We saw you keep it 10 times. You broke it in your second spring. At the end it was holding up Auntie Lan's news, Auntie Lan's savings circle, Mr. Quang's guarantee, Mr. Quang's last years at the bench, Mai's salt, Mai's bank loan, Duc's estimates, Duc's clean slate, Dr. Hanh's needles, Dr. Hanh's vaccination drive, Bi's fact checks and Bi's big question.

In your second spring, you told Mr. Quang that his hands had gone and took home the tall clock, and his last repair never lost a second.

Auntie Lan stopped asking about her savings circle. Bi stopped asking about her big question.

Auntie Lan, on her savings circle: “We bought two roofs and a wedding, and there isn't a scrap of paper to show for it.”

Mr. Quang, on his last years at the bench: “Every month I asked, and every month you said not yet. I would not have believed it from a friend.”

Mai, on her bank loan: “You said I was good enough. Anyone could have said it, but you couldn't have if I wasn't.”

Duc, on his clean slate: “They asked if I was honest, and you said, “He is now.” That's the nicest thing I ever heard.”

Dr. Hanh, on her vaccination drive: “There was no measles on this lane last year. It's hard to make a speech about something not happening.”

Bi, on her big question: “You said it wasn't because of me. So it wasn't.”

“I never hurry.”

We saw you keep it once. You broke it in your third winter, your fourth autumn and the flood. At the end nothing rested on it.

It had once held up Auntie Lan's kettle, Mai's soft eggs and Dr. Hanh's walking cure. Auntie Lan's kettle boiled dry.

“I never raise my voice.”

We saw you keep it 5 times. You broke it in your second winter. At the end it was holding up Auntie Lan's songbird, Auntie Lan's peace table, Mr. Quang's hearing aid, Mr. Quang's lip-reading, Mai's nap, Mai's quiet kitchen, Duc's confessions, Dr. Hanh's sleeping babies, Dr. Hanh's vigils, Bi's report card and Bi's safe place.

Dr. Hanh stopped asking about her vigils. Bi stopped asking about her safe place.

Auntie Lan, on her peace table: “It is very hard to stay angry while leaning forward and saying “Pardon?””

Mr. Quang, on his lip-reading: “I can follow the whole lane now, from my window. You would be amazed at what they say.”

Mai, on her quiet kitchen: “I grew up in a loud house. My daughter isn't going to.”

Dr. Hanh, on her vigils: “Nine people went out to the sound of that voice. I hope someone did it properly for you. I tried.”

Bi, on her safe place: “I only had to come twice. But I knew where it was all the other days.”

We know what it cost you, because we were watching: a toenail, a year of free noodles, the price of an antique teapot, a roof that didn't leak and double the insurance.

The scooters still bend at the crossing. Nobody has had the heart to tell them.
