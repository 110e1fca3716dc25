import ./samples { parsed }

test "of two names that fill in alike, the first is used" {
  templates = parsed("[\{account}]\ndemo=1\n\{account}=2\n[demo]\nx=3")
  expect fill(templates, "demo") == parsed("[demo]\ndemo=1")
}
