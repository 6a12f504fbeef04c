# Signing in to Pigeon Post
The server speaks first. Say who you are, and it will use your name from then on.

```transcript
S: 220 Pigeon Post is ready
C: HELLO {name=ann}
S: 250 Good day, {name=ann}
[signed-in]
C: QUIT
S: 221 Goodbye, {name=ann}
[closed]
```

One name is reserved.

```transcript
C: HELLO pigeon
S: 550 Pigeons carry the post, and may not send it
C: QUIT
S: 221 Goodbye
[closed]
```
