# Reviews

## 2027-01-08, at ff89bfa

**No bug found.**

Tried on the built page, in Chromium:

- The ticket's six cases, and about 3,000 random steps in windows from 320 to 2560 pixels wide: adding, rewording, removing, moving, unpicking, sliding, dragging and reloading. After each, the words, the verdict, the account, the needle's word and the graph's names matched a separate model, and no button covered a word.
- Odd names and text, such as "Cat", "check", a lone "?", accents, emoji and invisible marks. A 200,000-character paste is refused in about 3 seconds. The largest speech, of 9,108 words, opens in about one.
- Links that were cut, re-escaped or given extra parameters, a link pasted over unsent work and then Back, and Copy link.
- Double clicks and taps, drags that are cancelled or end where they began, and 500 quick changes of a slider.

For the owner to decide:

1. **Two taps on Remove can remove two people.** At 390 pixels, add three guests, the first two of one line each, and tap the first Remove twice, 0.45 s apart. The second guest's button has moved under the finger, so both go. A quicker double tap, or a double click, removes only one. The ticket settles that Remove needs no undo, but may not have had this in mind.
2. **A scroll that starts on a slider moves it.** At 390 pixels, swipe up from the right end of "Width of the legs". The page scrolls, and the legs go from slim to flares. The evening's slider does the same. That's how the browser's sliders behave, and only the graph guards against it.
3. **Thread that was given back is used again by a change that undoes nothing.** Drag to notch 380 and unpick the committee, the agent and the cat, which leaves 23.8 m used. Set rambling to 10, and it's 26.7 m. README.md promises that jump only for undoing.
4. **A link whose `=` and `&` have all been escaped,** as in `#v%3D2%26legs…`, opens the usual speech with no notice, so its reader can't tell that anything was lost.
5. **The layout is tight in a wider font,** which README.md names as untried. In DejaVu Serif at 900 by 620, the opening verdict spills over the top and bottom of its label. At 320 pixels with a scroll bar, a one-line guest's Later touches their scissors. Everything could still be read.
6. **At 320 pixels with a scroll bar, the bar can cover the bottom of the focused button.** Add Ann, move her up to the greeting, drag to the end, and press Enter on "Move Ann later". At 640 pixels high, 6 of its 24 pixels are hidden. It didn't happen in a phone's window, which has no scroll bar.
