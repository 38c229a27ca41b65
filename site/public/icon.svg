<svg xmlns="http://www.w3.org/2000/svg" viewBox="0 0 32 32"><path d="M8 5l7 6v11H1V11z" fill="#3b96e0"/><path d="M24 5l7 6v11H17V11z" fill="#48a860"/><rect y="24" width="32" height="5" rx="2.5" fill="#5d6168"/></svg>
