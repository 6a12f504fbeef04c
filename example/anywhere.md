# Commands for more than one state
`NOOP` does nothing, wherever you are.

```transcript
[*]
C: NOOP
S: 250 Coo
```

You can ask for the version at any time, unless you're in the middle of a note.

```transcript
[* except writing]
C: VERSION
S: 250 Pigeon Post 1.0
```

Once you've signed in, the server can remind you who you are.

```transcript
[signed-in, writing]
C: WHOAMI
S: 250 You are {name}
```
