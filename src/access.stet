// Predicts who could list a folder. Mode bits leave out ACLs, root and the server's own rules, so
// what happened to someone outweighs what the bits say.
import ./atlas { Atlas, Folder }
import ./evidence { Look }
import ./picture { Picture }
import ./survey { Outcome, Permissions, Surveyor }

pub table Grounds | words: Str {
  listed_before   | "has listed it before"
  permitted       | "its permissions allow it"
  listed_similar  | "has listed folders with the same permissions"
}

// `account` is from the person's latest survey, and `surveys` are those taken with the same user
// and groups. `could_list` says whether each kind of permissions has always let them in.
pub data Person {
  account: Surveyor,
  surveys: Set<Size> = Set(),
  could_list: Map<Permissions, Bool> = Map(),
}

// These restate what rule 6 of NOTES.md says about refusals, in terms of the looks.
spec fn is_by(atlas: Atlas, survey: Int, who: Surveyor) -> Bool {
  by = atlas.origins.get(survey)?.by else return false
  by.name == who.name and by.user == who.user and by.groups == who.groups
}

spec fn let_in(atlas: Atlas, look: Look, who: Surveyor) -> Bool {
  is_by(atlas, look.survey, who) and look.visit.outcome is :listed | :unsettled
}

// They haven't got in since, and neither its permissions nor their account have changed.
spec fn has_just_refused(atlas: Atlas, looks: [Look], who: Surveyor) -> Bool {
  any at in 0..looks.size {
    (then, now) = (looks[at].visit.details, looks[looks.size - 1].visit.details)
    is_by(atlas, looks[at].survey, who)
      and looks[at].visit.outcome is :refused | :names_only
      and (then.permissions == now.permissions or then.changed == now.changed)
      and every later in at + 1..looks.size { not let_in(atlas, looks[later], who) }
  }
}

spec fn has_got_past(atlas: Atlas, who: Surveyor, permissions: Permissions) -> Bool {
  any folder in atlas.folders {
    any look in folder.looks {
      let_in(atlas, look, who) and look.visit.details.permissions == permissions
    }
  }
}

// It hasn't just refused them, and there's a reason to think that it would let them in.
spec fn is_promising(atlas: Atlas, looks: [Look], who: Surveyor) -> Bool {
  permissions = looks.last()?.visit.details.permissions else return false
  not has_just_refused(atlas, looks, who)
    and ((any look in looks { let_in(atlas, look, who) })
      or has_bits(who, permissions, 5)
      or has_got_past(atlas, who, permissions))
}

pub spec fn may_be_sent(picture: Picture, who: Surveyor, row: Int) -> Bool {
  folder = picture.rows.get(row)?.folder else return false
  folder < picture.atlas.folders.size
    and is_promising(picture.atlas, picture.atlas.folders[folder].looks, who)
}

// What the person's record says is so.
pub spec fn is_known(atlas: Atlas, person: Person) -> Bool {
  (every survey: Size {
    person.surveys.has(survey) == is_by(atlas, survey, person.account)
  })
    and every permissions, always in person.could_list {
      if always { has_got_past(atlas, person.account, permissions) }
    }
}

fn Person.new(atlas: Atlas, account: Surveyor) -> Person {
  claim result.account == account and is_known(atlas, result)

  var surveys = Set<Size>()
  for number, origin in atlas.origins {
    by = origin.by
    if by.name == account.name and by.user == account.user and by.groups == account.groups {
      surveys.add(number)
    }
  }

  Person { account, surveys }
}

// Returns everyone who has taken a survey, by name.
pub fn people_in(atlas: Atlas) -> List<Person> {
  claim every person in result { is_known(atlas, person) }

  var people = Map<Text, Person>()
  for origin in reverse atlas.origins {
    if not people.has(origin.by.name) { people[origin.by.name] = Person.new(atlas, origin.by) }
  }

  for folder in atlas.folders {
    for look in folder.looks {
      invariant every _, known in people { is_known(atlas, known) }

      was_let_in = was_admitted(look.visit.outcome) else continue
      edit person = people[atlas.origins[look.survey].by.name]
      if not person.surveys.has(look.survey) { continue }
      edit always = person.could_list.get_or_insert(look.visit.details.permissions, true)
      always = always and was_let_in
    }
  }

  people.values().sorted_by(person => person.account.name[..])
}

// Returns none if the outcome doesn't say.
table was_admitted(outcome: Outcome) -> Bool? {
  :listed or :unsettled   => true
  :refused or :names_only => false
  :passed or :failed      => none
}

const read_bit = 4
const search_bit = 1

// As in the kernel, the owner gets only the owner's bits, and a member only the group's.
fn has_bits(account: Surveyor, permissions: Permissions, bits: Int) -> Bool {
  shift = if account.user == permissions.owner {
    6
  } else if account.groups.has(permissions.group) {
    3
  } else {
    0
  }

  ((permissions.mode >> shift) & bits) == bits
}

pub fn permissions_of(folder: Folder) -> Permissions { folder.latest().visit.details.permissions }

// Whether this look was the person's own, under the permissions that the folder has now. Some
// mounts show each user owners and modes of their own, but a real change also moves the change
// time.
fn Person.still_counts(self, look: Look, folder: Folder) -> Bool {
  (then, now) = (look.visit.details, folder.latest().visit.details)
  @surveys.has(look.survey)
    and (then.permissions == now.permissions or survey.change_times_agree(then, now))
}

fn Person.may_list(self, folder: Folder) -> Grounds? {
  claim if result is not none {
    every atlas: Atlas {
      if is_known(atlas, self) { is_promising(atlas, folder.looks, @account) }
    }
  }

  last_try = folder.looks.find_last_where(look => {
    @still_counts(look, folder) and was_admitted(look.visit.outcome) is not none
  })

  if last_try is some(at) {
    return if folder.looks[at].visit.outcome.is_refusal { none } else { :listed_before }
  }

  permissions = permissions_of(folder)
  if has_bits(@account, permissions, read_bit | search_bit) { return :permitted }
  if @could_list.get(permissions) == true { :listed_similar } else { none }
}

fn Person.may_pass(self, folder: Folder) -> Bool {
  permissions = permissions_of(folder)
  is_search_only =
    has_bits(@account, permissions, search_bit) and not has_bits(@account, permissions, read_bit)
  is_search_only
    or @may_list(folder) is not none
    or folder.looks.any(look => @still_counts(look, folder) and look.visit.outcome is :passed)
}

// Why someone could probably list a folder, and its path on their own machine. That begins with the
// host, if it isn't the one that they last used.
pub data Prospect { row: Size, grounds: Grounds, path: Text }

// Whether they could go where this look went, with the account that they're judged by.
fn Person.can_repeat(self, atlas: Atlas, look: Look) -> Bool {
  by = atlas.origins[look.survey].by
  @surveys.has(look.survey) or by.name == @account.name and by.host == @account.host
}

// They have to be able to get there, from the highest folder above it that they've been to. If that
// way is shut, they need a mount of their own below the folder that shuts it.
pub fn Person.prospect(self, picture: Picture, row: Size) -> Prospect? {
  claim if result is some(found) {
    found.row == row and if is_known(picture.atlas, self) { may_be_sent(picture, @account, row) }
  }

  grounds = try @may_list(folder_of(picture, row))
  var path: Text? = none, mounted_path: Text? = none, is_open = true, next: Size? = row
  while next is some(at) {
    folder = folder_of(picture, at)
    is_open = is_open and (at == row or @may_pass(folder))
    if folder.looks.last_where(look => @can_repeat(picture.atlas, look)) is some(look) {
      if not is_open { return Prospect { row, grounds, path: try mounted_path } }
      path = @path_from(picture, look, at, row)
    }

    mount = folder.looks.last_where(look => look.number == 0 and @can_repeat(picture.atlas, look))
    if mount is some(look) { mounted_path = @path_from(picture, look, at, row) }
    next = picture.rows[at].parent
  }

  Prospect { row, grounds, path: try path }
}

// The path of the row `inner`, by way of their look at the row `outer`.
fn Person.path_from(self, picture: Picture, look: Look, outer: Size, inner: Size) -> Text {
  host = picture.atlas.origins[look.survey].by.host
  there = joined(picture.atlas.path_of(look), picture.rows[outer].path, picture.rows[inner].path)
  if host == @account.host { there } else { "{host}:{there}" }
}

fn folder_of(picture: Picture, row: Size) -> read Folder {
  picture.atlas.folders[picture.rows[row].folder_number()]
}

// The path of `inner`, for someone who knows the folder `outer` as `known`.
fn joined(known: Str, outer: Str, inner: Str) -> Text {
  rest = inner[outer.size..].trim_prefix("/")
  if rest.is_empty() { known } else { survey.join_path(known, rest) }
}
