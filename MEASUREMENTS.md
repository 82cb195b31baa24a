# Measurements

The programs in bench/ measured these figures, and none of them is proved. [README.md](README.md)
explains the terms.

## Speed

Every form of every marker is split into a few keys, and filed under each. A search first glances at
the sample's own bucket under each key, which is one cache line, and that's enough for most samples.
Otherwise it opens just the buckets that a close form could be in, starting with the keys that are
least hidden. A dictionary of up to 16 markers is scanned instead. An 8 by 8 one of about 7,000 to
100,000 markers, at a distance of up to 16, keeps one table that serves every turn and mirror image.

These are mean times from bench/main.stet, on one server core with AVX-512. Without AVX-512, they're
about three to ten times as long.

| Grid | Distance | Markers | Grow or reload | Identify: clean | Most wrong squares | No marker |
|-|-:|-:|-:|-:|-:|-:|
| 6 by 6 | 11 | 100 | 0.2 ms | 0.01 µs | 0.01 µs | 0.05 µs |
| 7 by 7 | 14 | 1,000 | 2 ms | 0.01 µs | 0.03 µs | 0.08 µs |
| 8 by 8 | 17 | 5,000 | 13 ms | 0.02 µs | 0.06 µs | 0.15 µs |
| 8 by 8 | 13 | 100,000 | 0.4 s | 0.06 µs | 0.14 µs | 0.42 µs |
| 8 by 8 | 9 | 1,000,000 | 10 s | 0.04 µs | 0.15 µs | 0.75 µs |

50,000 markers of 8 by 8 at distance 14 take about 4 MB. The benchmark holds two dictionaries of a
million at once, and peaks at about 560 MB.

Those times are for grown markers. Patterns of your own that share whole rows crowd into the same
buckets, and the time to reload them can grow with the square of their number. 50,000 of 8 by 8 at
distance 4 with the same top half take about 2 s to reload, and 6 µs to identify a badly worn one.

bench/plant.stet times a plant's whole load, which takes about 2.2 s and 11 MB. It grows and rebuilds
four dictionaries of 150 to 50,000 markers, and identifies ten million mixed samples in each, at 0.02
to 0.06 µs a sample.

`identify_either_print` refuses a sample in 0.02 to 0.3 µs on that mix, for up to 200,000 markers. To
give a margin, it compares one that it accepts with every marker. That takes a little less than a
wrapped reading: 0.3 µs among 100 markers, 3 µs among 6,000 and 27 µs among 50,000.

The tables can't serve heavy wrap, so `read_wrapped` looks at every marker. `wrapped_distance`
compares every pair, and so does rebuilding under a promise. Their time goes with the square of the
number of markers. These and the next times are from bench/wrapped.stet. Without AVX-512, they're up
to about ten times as long, and a reading among 5,000 markers takes about 50 µs.

| Grid | Distance | Markers | `read_wrapped` | `wrapped_distance` or `of_wrapped` |
|-|-:|-:|-:|-:|
| 6 by 6 | 12 | 100 | 0.5 µs | 0.2 ms |
| 8 by 8 | 17 | 5,000 | 4 µs | 0.05 s |
| 8 by 8 | 14 | 50,000 | 40 µs | 4.3 s |

Growing under a light promise takes about as long as rebuilding. **Under a tight one, the time rises
much faster than the square,** since more and more patterns are tried for each that fits. These are
for 8 by 8 at distance 14, with a promise for the bottom two rows.

| Promised distance | 10,000 markers | 25,000 | 50,000 | 100,000 |
|-:|-:|-:|-:|-:|
| 5 | 0.2 s | 1.1 s | 4.3 s | 16 s |
| 9 | 0.2 s | 1.5 s | 7.3 s | 40 s |
| 10 | 0.3 s | 3.3 s | 31 s | Not measured |
| 11 | 0.9 s | No room after 24,114, in 73 s | | |

Growing one marker at a time takes about as long as at once. For that, a dictionary that was crowded
as it grew keeps its search's working memory, which is about 0.15 KB a marker, or 1 to 2 KB under a
promise. A copy has that too, and a rebuilt dictionary doesn't.

## Negatives

These counts are from bench/negatives.stet, for markers that were grown without `both_prints`, and
bench/plant.stet's mix of samples.

| Grid | Distance | Markers | Markers that are ambiguous when clean | Ambiguous samples in 100,000 |
|-|-:|-:|-:|-:|
| 4 by 4 | 4 | 100 | 3 | 18,813 |
| 5 by 5 | 8 | 50 | 2 | 1,616 |
| 6 by 6 | 12 | 100 | 0 | 336 |
| 6 by 6 | 10 | 1,500 | 44 | 769 |
| 8 by 8 | 20 | 6,000 | 0 | 3 |
| 8 by 8 | 14 | 50,000 | 0 | 0 |

Growing with `both_prints` usually leaves about as much room as growing without it. A 6 by 6 grid at
distance 10 fits 1,689 markers against 1,652, though 4 by 4 at distance 2 fits 1,904 against 3,890.

## Heavy wrap

The figures below are from bench/wrapped.stet. This is how many markers the default search finds
under a promise, starting from none. Its luck varies, so a light promise can beat none by a few.

| Grid | Distance | Zone | No promise | Promised distance: markers |
|-|-:|-|-:|-|
| 6 by 6 | 12 | Bottom two rows | 191 | 3: 194, 4: 191, 5: 180, 6: 123, 7: 46 |
| 6 by 6 | 12 | Bottom three rows | 191 | 2: 190, 3: 170, 4: 96, 5: 31 |
| 7 by 7 | 16 | Bottom two rows | 827 | 7: 835, 9: 507, 11: 89 |
| 8 by 8 | 22 | Bottom two rows | 1,101 | 11: 1,111, 13: 1,000, 15: 331 |

A badly worn marker can be misread, as another marker or rotation, and random squares can pass for a
marker. A larger least margin makes both rarer, but refuses more good samples. These are of a million
tries each, with 100 markers of 6 by 6 at distance 12 and the bottom two rows hidden. Each cell has
the figures for least margins of 0, 1 and 2.

| Wrong visible squares | No promise: % read rightly | Misreads in a million | Promise of 5: % read rightly | Misreads in a million |
|-|-|-|-|-|
| 0 | 100 / 100 / 100 | 0 / 0 / 0 | 100 / 100 / 100 | 0 / 0 / 0 |
| 1 | 100 / 98 / 80 | 0 / 0 / 0 | 100 / 100 / 100 | 0 / 0 / 0 |
| 2 | 80 / 23 / 0 | 106 / 0 / 0 | 100 / 30 / 0 | 0 / 0 / 0 |
| 3 | 0 / 0 / 0 | 2,348 / 230 / 8 | 0 / 0 / 0 | 2,456 / 0 / 0 |
| 4 | 0 / 0 / 0 | 3,362 / 1,279 / 213 | 0 / 0 / 0 | 3,827 / 1,380 / 239 |
| 6 | 0 / 0 / 0 | 5,190 / 1,879 / 438 | 0 / 0 / 0 | 6,294 / 2,256 / 501 |
| Random squares | | 5,805 / 2,109 / 482 | | 7,174 / 2,533 / 593 |
