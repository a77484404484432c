// What holds between the steps of finding who skips each folder.
part of skipping

spec fn is_filed(by_path: Map<Text, List<Source>>, folder: Str, look: Look, name: Str) -> Bool {
  any path, sources in by_path {
    survey.is_joined(path, folder, name) and any source in sources { source.survey == look.survey }
  }
}

spec fn are_filed(by_path: Map<Text, List<Source>>, folder: Str, looks: [Look]) -> Bool {
  every look in looks {
    if look.visit.skipped is some(names) {
      every name in names { is_filed(by_path, folder, look, name) }
    }
  }
}

spec fn are_noted(picture: Picture, by_folder: Map<Size, Set<Text>>, count: Int) -> Bool {
  every at in 0..min(count, picture.rows.size) {
    every who: Text {
      if is_left_out(picture, who, at) {
        picture.rows[at].folder is some(folder)
          and by_folder.get(folder) is some(names)
          and names.has(who)
      }
    }
  }
}
