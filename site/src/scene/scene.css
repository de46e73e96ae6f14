/* The timeline has to stay in sight on a laptop, so a low window shows more of the shop instead. */
.scene { display: block; width: 100%; max-height: max(18rem, 100dvh - 16rem); user-select: none }
