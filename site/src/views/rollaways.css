/* The two labels would otherwise read as one. */
.pair { column-gap: 1.5rem }
