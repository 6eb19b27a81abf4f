// The people who are checked, and their duties.
import ./names { crew_key, sort_key }
import ./records { Duty }
import ./refusals { Refused }

// `name` is as the crew list spells it, or with no list, as it was first logged.
pub data Member { name: Text, duties: List<Duty> = [] }

// A crew list says who the crew are. Without one, they're whoever the logs name.
pub type Source = crew_list | logs

// The members are found by `crew_key`.
pub data Crew { source: Source, members: Map<Text, Member> = Map() }

pub spec fn duties_of(crew: Crew, key: Str) -> [Duty] {
  if crew.members.get(key) is some(member) { member.duties } else { [] }
}

pub spec fn name_of(crew: Crew, key: Str) -> Text? { crew.members.get(key)?.name }

pub spec fn are_same_people(a: Crew, b: Crew) -> Bool {
  every key: Text { name_of(a, key) == name_of(b, key) }
}

pub spec fn duty_count(crew: Crew) -> Int {
  crew.members.values().sum(member => member.duties.size)
}

pub fn Crew.keep_only(edit self, names: [Text]) {
  // Just those who are named are kept, with all of their duties.
  claim succeeds == every name in names { (old @members).has(crew_key(name)) }
  claim if succeeds {
    every key: Text {
      @members.get(key)
        == if names.any(name => crew_key(name) == key) { (old @members).get(key) } else { none }
    }
  }

  unknown = names.filter(name => not @members.has(crew_key(name)))
  if not unknown.is_empty() {
    fail Refused { problems: unknown.map(name => @unknown_name(name)) }
  }

  wanted = Set.of(names.map(name => crew_key(name)))
  @members.retain((key, _) => wanted.has(key))
}

fn Crew.unknown_name(self, name: Str) -> Text {
  match @source {
    :crew_list => "\"{name}\" isn't on the crew list"
    :logs => "no log has a duty for \"{name}\""
  }
}

pub fn Crew.keys_by_name(self) -> List<Text> {
  // Putting names in order never joins two people, or drops one.
  claim is_permutation(result, @members.keys())

  @members.keys().sorted_by(key => sort_key(@members[key].name))
}
