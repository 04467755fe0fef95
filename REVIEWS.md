# Reviews

## 2027-01-08, at 7101bff

Places are meters east and south of the map's top left corner. "Saved" is the value of `progress` in the browser's local storage.

### Bugs, worst first

**1. A double tap on Next map can answer the next map before she has seen it, and that answer is saved.**
- Input: a touch screen, 390 by 800, with `{"seed":2,"answered":1,"right":1,"focus":"valley","hill":{"level":1}}` saved. Choose **Pick the stream instead**, **Alder Brook** and **Try another drop**. Then tap the middle of **Next map** twice, 200 ms apart.
- Right: Map 3 waits for her answer, with "1 of 2 right". Both taps were made on **Next map**, at least 400 ms before Map 3 appeared.
- Seen: Map 3 opens already answered, with "It doesn't reach Cedar Run" and "1 of 3 right". It counts as a misreading, and only **Start over** takes it back.
- It happened on 2 of seeds 1 to 12 at full speed, and on every try on seed 3 with Chromium's CPU slowed four times, as for a phone. It doesn't need practice: slowed, with `{"seed":3,"answered":4}` saved, a right outline and the same double tap answered Map 6, and earned a level for valleys. A mouse's double click did no harm.

**2. On a phone held sideways, a refused drop shows nothing.**
- Input: a touch screen, 844 by 390, with `{"seed":3}` saved. Answer the map, choose **Try another drop**, and tap (606, 861), in Alder Brook.
- Right: "One sentence tells her why" (TICKET.md).
- Seen: the map fills the screen, and nothing on it changes. The sentence is 150 pixels below the screen's edge. "Press where the next drop should fall" and "Practice: this doesn't count" are out of sight too.

**3. At 320 pixels wide, the header runs off the screen.**
- Input: a touch screen, 320 by 640, on any map.
- Right: the page fits, as it does at 390.
- Seen: the button reads "Field guid", and the page is 344 pixels wide.

### For the owner to decide

1. **Should the pen reach less far for a practice drop that's near its stream?** README.md names this gap, and it's common. On a phone 390 pixels wide without the close-up, the whole run is within the pen's reach for 26% of the places that take a drop (2,263 of 8,766, on 12 maps). Tracing the water to the stream then draws nothing, and nor does a tap on the stream, while the page still says "Drag from the drop to the stream". If she keeps following the water down the stream until a line appears, a third of those (753) are marked wrong. On seed 3's first map, put a drop at (1217, 614), drag to Cedar Run at (1269, 667), and go on down it to (1335, 621). She's told "Your line cuts across the slope".
2. **Should she be able to scroll while drawing on a phone held sideways?** At 844 by 390, after **Next map**, the map fills the screen, and the question and **Let it rain** are below it. A swipe to reach them draws a line. That leaves her the 20 pixels of margin at each side.
3. **Should a verdict allow for a speck?** README.md names this gap too, but the verdict contradicts itself. With `{"seed":53,"answered":4,"focus":"valley","hill":{"trouble":1},"valley":{"trouble":1},"ridge":{"trouble":1}}` saved, an outline that leaves the divide for (293, 376) "takes in ground that drains elsewhere", and yet its rain "meets Birch Creek above the culvert". It was 1 of 14,646 places just over 50 m from a divide, on 81 maps.
4. **Should a drop be refused anywhere on a stream's pale blue band?** The banks that count are a few meters off the painted ones. On seed 3's first map, (617, 134) is on the band, but takes a drop that "runs 5 m to Birch Creek, and falls 0 m".

### Tried, and found sound

- **The built page in Chromium,** by mouse, touch and keys: practice in the close-up and from the 3D model, a swipe while placing, a drag that ends off the map, shortcuts while a dialog is open, and double presses on the other buttons that answer or switch. A second tab followed an answer in the first, and started over during its practice. Full storage gives a warning.
- **14,400 places for a practice drop, on 12 maps:** no panic, no path that rises 10 cm, and no "too close to a divide" where the downpour's rain would have been fair. A sample of picks was judged and charted.
- **81 culverts, with every mix of misreadings:** the traced and the smoothed divide both pass either way round, with a mouse's reach or a finger's. None of 518,400 trickles stopped on dry ground. Of 162 saddle maps with a culvert, four of those that took the most tries loaded in 0.7 to 1.3 s.
- **The claims on saving:** in a scratch copy, `stet prove` refused both a save in **Try another drop** and the recording of a practice answer.
