import server/scenarios { run_command }
import ./scenes

with scenarios

test "the server doesn't start if a token is shared, or a tablet's name is invalid" {
  (tablet_tokens, reason) = each(
    ("ann:tablet-token-of-ann,bob:{scenes.office_token}", "one of the office's tokens"),
    ("ann:tablet-token-of-ann,bob:tablet-token-of-ann", "no token can be repeated"),
    ("ann:tablet-token-of-ann,b/o:tablet-token-of-bob", "a name in TABLET_TOKENS"),
    ("{"a".repeat(65)}:tablet-token-of-ann", "a name in TABLET_TOKENS"),
  )
  scenarios.run(main, autostart: false, () => {
    run = run_command(
      "OFFICE_TOKENS=office:{scenes.office_token} TABLET_TOKENS={tablet_tokens} --listen=127.0.0.1:8090"
    )
    expect run.exit_code == 2 and run.stdout == ""
    expect run.stderr.contains(reason)
  })
}
