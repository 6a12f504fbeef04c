# Sending a note
Once you've signed in, give an address and then one line of text.

```transcript
[signed-in]
C: TO <{address=bo@loft}>
S: 354 What shall we tell {address}?
[writing]
C: SAY {text...=The seed has arrived}
S: 250-From: {name}
S: 250-To: {address}
S: 250 A pigeon has left with "{text}"
[signed-in]
```

You can change your mind before the pigeon leaves.

```transcript
[writing]
C: CANCEL
S: 250 Nothing was sent to {address}
[signed-in]
```
