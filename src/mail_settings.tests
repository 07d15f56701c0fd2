import system { FakeEnv }

// The scripts that follow README.md set PORT, so they don't see this default.
test "with no settings, a link leads to the address in README.md's example" {
  with Env = FakeEnv() { expect "{site_url()}" == "http://127.0.0.1:8080" }
}
