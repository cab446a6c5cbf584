// Putting a query's tracks in groups, by the labels that its `by` names.
part grouping_spec

import ./labels { LabelValue, Labels, Name }
import ./tracks { Track }

// A group's labels, and the tracks that are in it. The answer shares the labels, to save memory.
pub data Members { labels: Frozen<Labels>, tracks: List<Track> }

// Groups come in the order of their labels.
pub fn grouped(tracks: [Track], by: [Name]) -> List<Members> {
  claim is_grouping(result, tracks, by)

  var groups = unordered_groups(tracks, by)
  spec unordered = groups
  groups.sort_by(group => labels.key(group.labels))
  proof permutation_distinct(groups, unordered, group => group.labels)
  groups
}

fn unordered_groups(tracks: [Track], by: [Name]) -> List<Members> {
  claim is_grouping(result, tracks, by)

  names = Set.of(by)
  by_key = tracks.group_by(track => key_of(track, names)).into_list()
  spec keys = by_key.map(entry => entry.0)
  prove keys.all_distinct(key => key) and every track in tracks { keys.has(key_of(track, names)) }
  prove every entry in by_key {
    entry.1.size > 0 and identical(entry.1, tracks.filter(track => key_of(track, names) == entry.0))
  }

  // Each key is freed as its group is made, since both might not fit in a request's memory.
  var groups = List<Members>()
  for done, (key, alike) in take by_key {
    invariant every members in groups { members.are_from(tracks, by) }
    invariant every track in tracks {
      keys[..done].has(key_of(track, names))
        == any members in groups { is_in(track, members.labels, by) }
    }

    invariant groups.all_distinct(members => members.labels)

    shared = labels.only(alike[0].series.labels, names)
    prove key_of(alike[0], names) == key and is_in(alike[0], shared, by)
    prove every track in tracks { (key_of(track, names) == key) == is_in(track, shared, by) } by {
      same_key_is_same_group(track, alike[0], shared, by, names)
    }

    prove identical(alike, members_of(shared, tracks, by))
    prove every members in groups { not is_in(alike[0], members.labels, by) }
    groups.push(Members { labels: Frozen.of(shared), tracks: alike })
  }

  groups
}

fn key_of(track: Track, names: Set<Name>) -> List<(Name, LabelValue)> {
  labels.pairs_named(track.series.labels, names)
}
