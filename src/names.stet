// Paths in the portal and in the site.

// One step down. It isn't empty or hidden, so it isn't . or .. either.
pub spec fn is_name(name: [u8]) -> Bool { name.size > 0 and name[0] != '.' and not name.has('/') }

// The path leads only downward from the folder that it starts in.
pub spec fn leads_down(path: [u8]) -> Bool {
  every name in path.parts('/') { is_name(name) }
}

// Whether a file may be published under this path.
pub fn is_plain(path: Str) -> Bool {
  claim result == leads_down(path)

  path.split('/').all(name => not name.is_empty() and not name.starts_with("."))
}

// Whether the path's last name is one that editors' tools give to an old copy.
pub fn is_backup(path: Str) -> Bool {
  path.ends_with("~") or path.ends_with(".bak") or path.ends_with(".orig")
}

// Where a language's file is in the portal.
pub fn content_path(language: Str, path: Str) -> Text { "content/{language}/{path}" }

pub proof fn parent_leads_down(path: [u8]) {
  require leads_down(path)
  claim leads_down(path.cut_last('/').0)

  if path.cut_last('/') is (parent, some(name)) { prove path == parent + ['/'] + name }
}

test is_plain {
  "a.html"        => true
  "tax/a..b."     => true
  ""              => false
  ".git"          => false
  "tax/.a.html"   => false
  "../hi/a.html"  => false
  "tax/../a.html" => false
  "tax//a.html"   => false
  "/a.html"       => false
}
