.tools { --gap: .35rem }
.progress { margin-block: -.4rem }
