/* It's wide enough for a finger that doesn't come down quite where it did before. */
div { position: fixed; z-index: 3; width: 64px; height: 64px; border-radius: 50%; translate: -50% -50% }
