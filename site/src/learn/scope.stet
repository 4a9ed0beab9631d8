// The part of a map that she's drilling. Its regions are members, and the others are outsiders.
import ../map/atlas { Atlas }

pub type Scope = whole_map | unit(Set<Int>)

pub fn Scope.has(self, region: Int) -> Bool {
  if self is :unit(members) { members.has(region) } else { true }
}

pub fn Scope.members(self, atlas: Atlas) -> List<Int> {
  claim every region: Int {
    result.has(region) == (0 <= region < atlas.size() and @has(region))
  }

  atlas.indexes().filter(region => @has(region))
}

pub fn Scope.including(self, regions: [Int]) -> Scope {
  claim every region: Int { result.has(region) == (@has(region) or regions.has(region)) }
  claim (result is :whole_map) == (self is :whole_map)

  if self is :unit(members) { :unit(members.union(Set.of(regions))) } else { :whole_map }
}
