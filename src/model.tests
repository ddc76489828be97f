// A small portal that tests can generate and edit, and a slow, plain account of the site that it
// should give. It's written from NOTES.md, and uses none of the program's code.

// There are few languages and names, so that pages often share a picture and lists often loop.
pub type Code = en | hi | mr | ta

pub const translations: [Code; 3] = [:hi, :mr, :ta]

pub table Name | path: Str       | is_page: Bool | has_revision: Bool {
  a            | "a.html"        | true          | true
  b            | "tax/b.html"    | true          | true
  c            | "tax/old/c.htm" | true          | true
  x            | "x.png"         | false         | false
  y            | "tax/y.png"     | false         | false
  z            | "img/z.png"     | false         | true
  form         | "tax/form.pdf"  | false         | true
}

pub table Picture | file: Name {
  x               | :x
  y               | :y
  z               | :z
}

// A file may be corrected with no new revision, have the same bytes in several languages, or have
// no bytes at all.
pub type Wording = first | corrected | common | empty

// What an editor wrote. Only a page shows its pictures.
pub data Work { wording: Wording = :first, pictures: Pictures = [], has_figure: Bool = true }
pub type Pictures = List<Picture> where it.size <= 3

// What a language's revisions say of a file, whether or not the language has it.
pub type Row = labeled | blank | absent

pub type Change =
  | save(Code, Name, Work)  // a translation of the present revision, or a correction of the source
  | remove(Code, Name)
  | revise(Name)    // The source moves on, and leaves the translations outdated.
  | catch_up(Code)  // A language translates all of the source, with its figures.
  | reorder(Code, List<Code>)
  | record(Code, Name, Row)  // A translator edits the revisions, and leaves the file alone.

pub data Sample {
  substitutes: Map<Code, List<Code>> = Map(),
  files: Map<(Code, Name), Work> = Map(),
  made_from: Map<(Code, Name), Int> = Map(),
  edited_rows: Map<(Code, Name), Row> = Map(),
}

// Starts with a source that has these figures and every file, all of which hi and mr have too.
pub fn Sample.new(figures: [Pictures; 3]) -> Sample {
  var sample = Sample {
    substitutes: Map.of_pairs([(:hi, [:mr]), (:mr, [:hi, :ta]), (:ta, [:mr, :hi])]),
  }

  for name in Name.all {
    sample.apply(:save(:en, name, Work {
      pictures: if name.is_page { figures[Int(name)] } else { [] },
    }))
  }

  for code in [Code.hi, :mr] { sample.apply(:catch_up(code)) }
  sample
}

pub fn Sample.apply(edit self, change: Change) {
  match change {
    :save(code, name, work) => {
      @files[(code, name)] = work
      @made_from[(code, name)] = @made_from.get((:en, name)) else 1
      _ = @edited_rows.swap_remove((code, name))
    }
    :remove(code, name) => _ = @files.swap_remove((code, name))
    :revise(name) => @made_from.get_or_insert((:en, name), 1) += 1
    :catch_up(code) => for name in @names_in(:en) { @apply(:save(code, name, @files[(:en, name)])) }
    :reorder(code, list) => @substitutes[code] = list
    :record(code, name, row) => if code is not :en { @edited_rows[(code, name)] = row }
  }
}

// The revision in the file's row, which may be blank, or none if it has no row.
pub fn Sample.label(self, code: Code, name: Name) -> Text? {
  usual: Row = if name.has_revision and @files.has((code, name)) { :labeled } else { :absent }
  match @edited_rows.get((code, name)) else usual {
    :labeled => "{@made_from.get((code, name)) else 1}"
    :blank => ""
    :absent => none
  }
}

pub fn Sample.names_in(self, code: Code) -> List<Name> {
  Name.all.filter(name => @files.has((code, name)))
}

pub fn Sample.shown(self, code: Code, page: Name) -> List<Name> {
  work = @files.get((code, page)) else return []
  if not page.is_page or work.wording is :empty { return [] }
  work.pictures.map(picture => picture.file)
}

pub fn Sample.is_empty(self, code: Code, name: Name) -> Bool {
  @files.get((code, name))?.wording == :empty
}

fn Sample.in_figure(self, code: Code, page: Name, picture: Name) -> Bool {
  @shown(code, page).has(picture) and @files[(code, page)].has_figure
}

pub fn Sample.in_any_figure(self, code: Code, picture: Name) -> Bool {
  Name.all.any(page => @in_figure(code, page, picture))
}

// The page's captioned pictures. One outside a figure counts if the source's page captions it, or
// if the language added it and any of its pages does.
pub fn Sample.captioned(self, code: Code, page: Name) -> List<Name> {
  @shown(code, page).filter(picture => {
    is_added = @files.has((code, picture)) and not @files.has((:en, picture))
    @in_figure(code, page, picture)
      or @in_figure(:en, page, picture)
      or (is_added and @in_any_figure(code, picture))
  })
}

// Whether a site can be built at all.
pub fn Sample.has_whole_source(self) -> Bool {
  names = @names_in(:en)
  names.any(name => name.is_page)
    and names.all(name => @captioned(:en, name).all(picture => names.has(picture)))
}

fn Sample.unit(self, code: Code, name: Name) -> List<Name> { [name] + @captioned(code, name) }

fn Sample.is_current(self, code: Code, name: Name) -> Bool {
  if not @files.has((code, name)) { return false }
  is_listed = name.has_revision and @files.has((:en, name))
  is_captioned = @names_in(:en).any(page => @captioned(code, page).has(name))
  if (is_listed or is_captioned) and @is_empty(code, name) and not @is_empty(:en, name) {
    return false
  }

  not is_listed or @label(code, name) == @label(:en, name)
}

pub fn Sample.is_withdrawn(self, name: Name) -> Bool {
  not @files.has((:en, name))
    and (name.is_page or translations.any(code => @label(code, name) is not none))
}

pub fn Sample.is_ready(self, code: Code, name: Name) -> Bool {
  pages = if @files.has((:en, name)) { @names_in(:en) } else { @names_in(code) }
  is_in_a_page = pages.any(page => @captioned(code, page).has(name))
  not @is_withdrawn(name)
    and not is_in_a_page
    and @unit(code, name).all(file => @is_current(code, file))
}

// Drops units until none has a name that's taken, or a picture of a page that's still lacking.
fn Sample.usable(self, code: Code, offered: [Name], tree: Map<Name, Code>) -> List<Name> {
  var units = offered.filter(name => not @unit(code, name).any(file => tree.has(file)))
  for _ in Name.all {
    lacking = Name.all.filter(page => not tree.has(page) and not units.has(page))
    reserved = lacking.flat_map(page => @captioned(:en, page))
    units.retain(name => not @unit(code, name).any(file => reserved.has(file)))
  }

  units
}

// The language that each file of the reader's tree should be in.
pub fn Sample.tree(self, reader: Code) -> Map<Name, Code> {
  var tree = Map<Name, Code>(), tried = List<Code>()
  for lender in [reader] + (@substitutes.get(reader) else []) {
    if lender is :en { break }
    if tried.has(lender) { continue }
    tried.push(lender)
    in_use = @usable(lender, Name.all.filter(name => @is_ready(lender, name)), Map())
    for name in @usable(lender, in_use, tree) {
      for file in @unit(lender, name) { tree[file] = lender }
    }
  }

  for name in @names_in(:en) {
    if not tree.has(name) { tree[name] = :en }
  }

  tree
}

// The same with --repoint, in the words of the rule.
pub fn Sample.repointed_tree(self, reader: Code) -> Map<Name, Code> {
  var tree = Map<Name, Code>()
  for lender in [reader] + (@substitutes.get(reader) else []) + [:en] {
    ready = Name.all.filter(name => @is_ready(lender, name))
    pages = ready.filter(name => name.is_page and not tree.has(name))
    pictures = pages.flat_map(page => @captioned(lender, page))
    for name in pages + pictures + ready.filter(name => not name.is_page) {
      if not tree.has(name) { tree[name] = lender }
    }

    if lender is :en { break }
  }

  for name in @names_in(:en) {
    if not tree.has(name) { tree[name] = :en }
  }

  tree
}

// The page's captioned pictures whose names hold another language's file in this tree.
pub fn Sample.displaced(self, tree: Map<Name, Code>, page: Name) -> List<Name> {
  @captioned(tree[page], page).filter(picture => tree[picture] != tree[page])
}

// What the report counts for a tree: each file that the source lists, unless both the source and
// one of the tree's pages caption it.
pub fn Sample.counted(self, tree: Map<Name, Code>) -> List<Name> {
  @names_in(:en).filter(name => {
    is_in_a_page = tree.any((page, origin) => @captioned(origin, page).has(name))
    name.has_revision and not (@in_any_figure(:en, name) and is_in_a_page)
  })
}

// With --link-identical, whether the language's own tree has a link in place of this file of its.
pub fn Sample.is_linked(self, code: Code, name: Name, repoint: Bool) -> Bool {
  tree = if repoint { @repointed_tree(code) } else { @tree(code) }
  if code is :en or name.is_page or tree.get(name) != code { return false }
  is_identical = [Wording.common, :empty].any(wording => {
    [code, :en].all(owner => @files.get((owner, name))?.wording == wording)
  })

  is_identical and not (repoint and @is_repointed_to(code, name))
}

// Whether some tree's copy of a page has an address that was changed to lead to this picture.
fn Sample.is_repointed_to(self, lender: Code, picture: Name) -> Bool {
  Code.all.any(reader => {
    tree = @repointed_tree(reader)
    tree.any((page, origin) => origin == lender and @displaced(tree, page).has(picture))
  })
}
