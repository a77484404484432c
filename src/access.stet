// Predicts who could list a folder. Mode bits leave out ACLs, root and the server's own rules, so
// what happened to someone outweighs what the bits say.
import ./atlas { Atlas, Folder }
import ./evidence { Look }
import ./picture { Picture }
import ./survey { Details, Outcome, Permissions, Surveyor }

pub table Grounds | words: Str {
  listed_before   | "has listed it before"
  permitted       | "its permissions allow it"
  listed_similar  | "has listed folders with the same permissions"
}

// `account` is from the person's latest survey, and `surveys` are those taken with the same user
// and groups. `could_list` says whether each kind of permissions has always let them in.
pub data Person {
  account: Surveyor,
  surveys: Set<Size> = Set(),
  could_list: Map<Permissions, Bool> = Map(),
}

// Returns everyone who has taken a survey, by name.
pub fn people_in(atlas: Atlas) -> List<Person> {
  var people = Map<Text, Person>()
  for origin in atlas.origins { people[origin.by.name] = Person { account: origin.by } }
  for number, origin in atlas.origins {
    edit person = people[origin.by.name]
    if (origin.by.user, origin.by.groups) == (person.account.user, person.account.groups) {
      person.surveys.add(number)
    }
  }

  for folder in atlas.folders {
    for look in folder.looks {
      was_let_in = was_admitted(look.visit.outcome) else continue
      edit person = people[atlas.origins[look.survey].by.name]
      if not person.surveys.has(look.survey) { continue }
      edit always = person.could_list.get_or_insert(look.visit.details.permissions, true)
      always = always and was_let_in
    }
  }

  people.values().sorted_by(person => person.account.name[..])
}

// Returns none if the outcome doesn't say.
table was_admitted(outcome: Outcome) -> Bool? {
  :listed or :unsettled   => true
  :refused or :names_only => false
  :passed or :failed      => none
}

const read_bit = 4
const search_bit = 1

// As in the kernel, the owner gets only the owner's bits, and a member only the group's.
fn has_bits(account: Surveyor, permissions: Permissions, bits: Int) -> Bool {
  shift = if account.user == permissions.owner {
    6
  } else if account.groups.has(permissions.group) {
    3
  } else {
    0
  }

  ((permissions.mode >> shift) & bits) == bits
}

pub fn permissions_of(folder: Folder) -> Permissions { folder.latest().visit.details.permissions }

// Whether this look was the person's own, under the permissions that the folder has now. Some
// mounts show each user owners and modes of their own, but a real change also moves the change
// time.
fn Person.still_counts(self, look: Look, folder: Folder) -> Bool {
  (then, now) = (look.visit.details, folder.latest().visit.details)
  @surveys.has(look.survey)
    and (then.permissions == now.permissions
      or survey.compare_times(then.changed, now.changed) == 0)
}

spec fn is_unchanged(then: Details, now: Details) -> Bool {
  then.permissions == now.permissions or then.changed == now.changed
}

fn Person.may_list(self, folder: Folder) -> Grounds? {
  // Nobody is sent back to a folder that refused them, unless they've since been let in, or its
  // permissions or their groups have changed.
  claim if result is not none {
    every at in 0..folder.looks.size {
      look = folder.looks[at]
      if look.visit.outcome is :refused | :names_only
          and @surveys.has(look.survey)
          and is_unchanged(look.visit.details, folder.looks[folder.looks.size - 1].visit.details) {
        any later in at + 1..folder.looks.size {
          @surveys.has(folder.looks[later].survey)
            and folder.looks[later].visit.outcome is :listed | :unsettled
        }
      }
    }
  }

  last_try = folder.looks.find_last_where(look => {
    @still_counts(look, folder) and was_admitted(look.visit.outcome) is not none
  })

  if last_try is some(at) {
    return if folder.looks[at].visit.outcome.is_refusal { none } else { :listed_before }
  }

  permissions = permissions_of(folder)
  if has_bits(@account, permissions, read_bit | search_bit) { return :permitted }
  if @could_list.get(permissions) == true { :listed_similar } else { none }
}

fn Person.may_pass(self, folder: Folder) -> Bool {
  permissions = permissions_of(folder)
  is_search_only =
    has_bits(@account, permissions, search_bit) and not has_bits(@account, permissions, read_bit)
  is_search_only
    or @may_list(folder) is not none
    or folder.looks.any(look => @still_counts(look, folder) and look.visit.outcome is :passed)
}

// Why someone could probably list a folder, and its path on their own machine. That begins with the
// host, if it isn't the one that they last used.
pub data Prospect { grounds: Grounds, path: Text }

// They have to be able to get there, from the highest folder above it that they've been to.
pub fn Person.prospect(self, picture: Picture, row: Size) -> Prospect? {
  grounds = try @may_list(folder_of(picture, row))
  var path: Text? = none, is_open = true, next: Size? = row
  while next is some(at) {
    folder = folder_of(picture, at)
    is_open = is_open and (at == row or @may_pass(folder))
    own = folder.looks.last_where(
      look => picture.atlas.origins[look.survey].by.name == @account.name
    )
    if own is some(look) {
      if not is_open { return none }
      host = picture.atlas.origins[look.survey].by.host[..]
      there = joined(picture.atlas.path_of(look), picture.rows[at].path, picture.rows[row].path)
      path = if host == @account.host { there } else { "{host}:{there}" }
    }

    next = picture.rows[at].parent
  }

  Prospect { grounds, path: try path }
}

fn folder_of(picture: Picture, row: Size) -> read Folder {
  picture.atlas.folders[picture.rows[row].folder else panic("only a folder's row is asked about")]
}

// The path of `inner`, for someone who knows the folder `outer` as `known`.
fn joined(known: Str, outer: Str, inner: Str) -> Text {
  rest = inner[outer.size..].trim_prefix("/")
  if rest.is_empty() { known } else { survey.join_path(known, rest) }
}
