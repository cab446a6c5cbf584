// What a query's groups have to be. Only claims use this.
part of grouping

// Each track is in a group, no group is empty, and no two groups have the same labels.
pub spec fn is_grouping(groups: [Members], tracks: [Track], by: [Name]) -> Bool {
  has_all = every track in tracks {
    any group in groups { is_in(track, group.labels, by) }
  }

  has_all
    and groups.all_distinct(group => group.labels)
    and every group in groups { group.are_from(tracks, by) }
}

spec fn is_in(track: Track, group: Labels, by: [Name]) -> Bool {
  every name: Name {
    if by.has(name) {
      group.get(name) == track.series.labels.get(name)
    } else {
      not group.has(name)
    }
  }
}

spec fn Members.are_from(self, tracks: [Track], by: [Name]) -> Bool {
  @tracks.size > 0 and identical(@tracks, members_of(@labels, tracks, by))
}

spec fn members_of(group: Labels, tracks: [Track], by: [Name]) -> [Track] {
  tracks.filter(track => is_in(track, group, by))
}

proof fn same_key_is_same_group(
  track: Track,
  member: Track,
  group: Labels,
  by: [Name],
  names: Set<Name>,
) {
  require is_in(member, group, by), every name: Name { names.has(name) == by.has(name) }
  claim (key_of(track, names) == key_of(member, names)) == is_in(track, group, by)

  labels.pairs_agree(track.series.labels, member.series.labels, names)
}
